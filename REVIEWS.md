# Reviews

## 2027-01-06, at c45428c (allowances)

One small bug, which is a wrong refusal. I found no lost taxon, wrong count or panic, apart from the known gaps below.

### Bug: in a key built from parts, `MM` isn't `mm`

**Input.** This is README.md's `show_with_allowance`, with the allowance read for `"MM"`:

    exact = keynav.parse("measure body: mm\n1. body = 7-11 -> Lesser\nbody = over 11 -> Greater")
    allowance = Allowance.read("0.5", "MM")
    body = Character { name: "body", scale: Scale.measure("mm"), allowance }
    draft = Draft.new([body], exact.couplets, exact.taxa)

**Right answer.** A draft, in which a body of `11` gives Lesser and Greater, as it does with `"mm"`. NOTES.md says "Units are compared as names are, so `MM` is `mm`", and `Allowance.read("0.5 MM", "mm")` works.

**What it did.** `Draft.new` failed with `'body' has an allowance for a measure in MM, which it isn't`.

Amounts are refused in the same way. Read the allowance for `"mm"`, and begin the text with `measure body: MM`, or read an amount for `Scale.measure("MM")`. `Draft.new` then fails with `choice 1 of couplet 1 asks for an amount that isn't on the scale of 'body'`.

### Known gaps, for the owner to decide

README.md or NOTES.md allows each of these. I tried them, and they could hurt a user. The worst is first.

1. **A thousands comma in a count loses the taxon, with no warning.** With the choices `eggs = under 500 -> Few` and `eggs = 500 or more -> Many`, `eggs=1,200` gives just Few. A key with `under 1,000 -> Few` and `1,000 or more -> Many` is accepted, and `eggs=500` gives just Many. Rule 7 says that a misspelled amount never quietly changes the answer. Should such a number be refused?
2. **A lead in words loses the taxon too.** `-> go to two`, `-> II` and `-> ②` are offered as taxa. If another choice leads to couplet 2, the key is accepted. The owner has already accepted `go to two`.
3. **"No further observation can tell these apart" can be untrue with an allowance.** In the willow key with `within 0.2`, `'leaf length=2.9' stamens=2 underside=hairy` says so of Dwarf willow and Grey willow. A second reading of `2.7` leaves just Dwarf willow. This is the open question in NOTES.md.
4. **An allowance that isn't on a measure isn't refused at its line.** `character c: r, b, within 1` is accepted, and suggests the state `within 1`. `count l, within 1` gives "the character 'l' isn't declared", at the first choice about it. A measure with `, within 1 -> 2` gets that message too, if it's declared below that choice.
5. **Suggestions can be slow with few characters, if they're measures.** One couplet with a choice for each taxon, each with ranges for 20 measures that have allowances, took 1.5 s for 1,000 taxa and 18 s for 5,000. NOTES.md accepts such times because "no real key has 10,000 characters", which was decided before there were bands.

### What I tried

- **Answers.** I ran the built command on 12,000 generated keys, against a model of my own that uses exact fractions. They mixed states, counts and measures, with every form of amount, all three units, steps of a billionth, values near the largest, and allowances that reach below 0. Every candidate, dead end, band, count, ranking and exit code agreed.
- **Odd text.** About 120 allowances, amounts, leads and names: the limits, other scripts, invisible characters, and characters that are named like keywords.
- **Files.** A key cut short at every byte, given twice over, empty, not in UTF-8, through a link and through a pipe. Nothing panicked. A key that's cut late in its last couplet can still pass, since the format has no end mark.
- **The library, from another project.** Allowances of 0, of the largest size, on a count and in the wrong unit. The compiler refuses a `Key`, a `Draft` or an `Allowance` that skips its check.
- **Size.** With an allowance, 200,000 couplets were checked in 0.7 s, and suggestions for 10,000 took 4 s. A far larger allowance took about as long as a small one. A key with 199,999 stranded couplets got a line for each.

## 2027-01-06, at 7609740 (a second look)

I looked where the review above didn't, and found one bug, which is about time. Its findings still stand, since no code has changed.

### Bug: narrowing a character to many states makes suggestions very slow

**Input.** A key of 2,000 taxa and 51 characters, where each taxon lives in 300 of 3,000 counties. This Python prints it:

    print("character county:", ",".join(f"r{i}" for i in range(3000)))
    for j in range(50): print(f"character c{j}: a, b, c, d")
    print("1.")
    for i in range(2000):
        counties = ",".join(f"r{i * 27 // 20 + k}" for k in range(300))
        rest = "".join(f"; c{j} = {'abcd'[i // (j + 1) % 4]}" for j in range(50))
        print(f'county = {counties}{rest} -> "T{i}"')

Save that as flora.key, and say that the specimen came from one of 250 counties:

    keynav identify flora.key county=$(seq -s, -f r%g 0 249)

**Right answer.** The candidates and suggestions in seconds. With the county unknown they take 8 s, and this observation leaves fewer states to try and fewer taxa. NOTES.md allows time that grows with the square of a key's size, and no more.

**What it did.** It took 36 s. With 1,000 counties it took 99 s, and with 1,500 it took 110 s. With one county, or with `--suggest 0`, it took under a second.

The time can grow with the cube. Declare `a` and `b` with N states each, and give one couplet the choices `a = FIRST HALF; b = s0 -> A` and `a = SECOND HALF; b = s1 -> B`, with each half of the states written out:

| N | Key | `a` unknown | `a` observed as its first half |
|-|-|-|-|
| 1,000 | 15 KB | 0.005 s | 0.3 s |
| 2,000 | 33 KB | 0.014 s | 2.7 s |
| 4,000 | 69 KB | 0.037 s | 21 s |

Few users will meet this, since it takes hundreds of states in one observation. With 5,000 taxa, 101 characters and 125 of 250 regions, the time only rose from 3.5 s to 5.5 s.

### Known gaps, for the owner to decide

An owner could fairly accept each of these, but they could hurt a user. The worst is first.

1. **A condition after the arrow becomes part of the taxon.** With `s = a -> Robin; c = r`, the key is accepted, and `s=a c=g` gives the taxon `Robin; c = r`. Should a taxon with `=` in it need quotes?
2. **A couplet that's numbered `#2.` joins the one before it.** That line is a comment, so its choice is lost, and the couplet's other choices go to couplet 1. `check` passes if nothing leads to 2, where it would have shown a stranded couplet.
3. **A remark after a character's states becomes states.** `character color: red, blue, green # rare, north` is accepted if no choice names green, and suggests `green # rare` and `north`. The same remark after a taxon is refused.
4. **Pasted text can make two taxa of one.** `Oak` with a zero-width space after it is a second oak that looks the same, and I'm sent to a character that tells them apart. `“Oak”` in curly quotes and `"Oak` with one quote are second oaks too.
5. **Case does matter for the Turkish i,** though README.md says that it doesn't in names. `renk=SARI` is refused for the state `sarı`, and `İğde` and `iğde` are two taxa. That's Unicode's default rule, so it may only need a word in README.md.
6. **A key from parts may have a taxon that no choice leads to.** With the taxa `["A", "B", "Orphan"]` and leads to just the first two, `Key.check` passes, and Orphan is never a candidate. Only stranded couplets are reported.

### What I tried

- **Flaws and layout.** I ran the built command on 6,000 generated keys against a model of my own, and 4,392 of them had a loop or a stranded couplet. Couplets were shuffled, with numbers from 0 to the largest, declarations anywhere, mixed line endings, and names in four scripts with any case, spacing and way of typing accents. Every stranded couplet, loop, candidate, order, dead end and exit code agreed. "No further observation" was true of every specimen, all 61 times that it was said.
- **Arguments.** Missing, extra and repeated ones, the limits of `--suggest`, and characters named like options. Of 5,000 random observations, none caused a panic, and all 3,025 that weren't UTF-8 were refused.
- **Text that looks like something else.** About 110 leads, couplet numbers, pairs of names, units and amounts, such as `2)`, `(2-)3-8(-10)` and `3 cm to 8 cm`. A number of two million digits and a name with 200,000 accents took 0.1 s or less.
- **Pipes.** Nothing was lost when the key's writer, or the reader of either output, stalled for 75 s. A full disk gives a message and exit code 101, which README.md doesn't list.
- **The library, from another project.** Blank names, states called `?` or `a, b`, and the largest and smallest positions. Observing twice, a refused correction, forgetting twice and changing a copy of a specimen all behaved as README.md says.
