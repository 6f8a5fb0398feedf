# Reviews

## 2027-01-06, at c45428c (allowances)

One small bug, which is a wrong refusal. I found no lost taxon, wrong count or panic, apart from the known gaps below.

### Bug: in a key built from parts, `MM` isn't `mm`

**Input.** This is README.md's `show_with_allowance`, with the allowance read for `"MM"`:

    exact = keynav.parse("measure body: mm\n1. body = 7-11 -> Lesser\nbody = over 11 -> Greater")
    allowance = Allowance.read("0.5", "MM")
    body = Character { name: "body", scale: Scale.measure("mm"), allowance }
    draft = Draft.new([body], exact.couplets, exact.taxa)

**Right answer.** A draft, in which a body of `11` gives Lesser and Greater, as it does with `"mm"`. NOTES.md says "Units are compared as names are, so `MM` is `mm`", and `Allowance.read("0.5 MM", "mm")` works.

**What it did.** `Draft.new` failed with `'body' has an allowance for a measure in MM, which it isn't`.

Amounts are refused in the same way. Read the allowance for `"mm"`, and begin the text with `measure body: MM`, or read an amount for `Scale.measure("MM")`. `Draft.new` then fails with `choice 1 of couplet 1 asks for an amount that isn't on the scale of 'body'`.

### Known gaps, for the owner to decide

README.md or NOTES.md allows each of these. I tried them, and they could hurt a user. The worst is first.

1. **A thousands comma in a count loses the taxon, with no warning.** With the choices `eggs = under 500 -> Few` and `eggs = 500 or more -> Many`, `eggs=1,200` gives just Few. A key with `under 1,000 -> Few` and `1,000 or more -> Many` is accepted, and `eggs=500` gives just Many. Rule 7 says that a misspelled amount never quietly changes the answer. Should such a number be refused?
2. **A lead in words loses the taxon too.** `-> go to two`, `-> II` and `-> ②` are offered as taxa. If another choice leads to couplet 2, the key is accepted. The owner has already accepted `go to two`.
3. **"No further observation can tell these apart" can be untrue with an allowance.** In the willow key with `within 0.2`, `'leaf length=2.9' stamens=2 underside=hairy` says so of Dwarf willow and Grey willow. A second reading of `2.7` leaves just Dwarf willow. This is the open question in NOTES.md.
4. **An allowance that isn't on a measure isn't refused at its line.** `character c: r, b, within 1` is accepted, and suggests the state `within 1`. `count l, within 1` gives "the character 'l' isn't declared", at the first choice about it. A measure with `, within 1 -> 2` gets that message too, if it's declared below that choice.
5. **Suggestions can be slow with few characters, if they're measures.** One couplet with a choice for each taxon, each with ranges for 20 measures that have allowances, took 1.5 s for 1,000 taxa and 18 s for 5,000. NOTES.md accepts such times because "no real key has 10,000 characters", which was decided before there were bands.

### What I tried

- **Answers.** I ran the built command on 12,000 generated keys, against a model of my own that uses exact fractions. They mixed states, counts and measures, with every form of amount, all three units, steps of a billionth, values near the largest, and allowances that reach below 0. Every candidate, dead end, band, count, ranking and exit code agreed.
- **Odd text.** About 120 allowances, amounts, leads and names: the limits, other scripts, invisible characters, and characters that are named like keywords.
- **Files.** A key cut short at every byte, given twice over, empty, not in UTF-8, through a link and through a pipe. Nothing panicked. A key that's cut late in its last couplet can still pass, since the format has no end mark.
- **The library, from another project.** Allowances of 0, of the largest size, on a count and in the wrong unit. The compiler refuses a `Key`, a `Draft` or an `Allowance` that skips its check.
- **Size.** With an allowance, 200,000 couplets were checked in 0.7 s, and suggestions for 10,000 took 4 s. A far larger allowance took about as long as a small one. A key with 199,999 stranded couplets got a line for each.
