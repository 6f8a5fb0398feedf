# Notes

## Rules that must always hold
1. A taxon that fits what I observed is never left out of the answer. So if what I give includes the specimen's true states and values, its taxon is listed. For a measure with an allowance, it's enough that my reading is within that of the true value.
2. Becoming less sure of a character, as by widening an amount or raising an allowance, never removes a candidate.
3. A taxon is only offered if the key gets to it by choices that my observations allow.
4. I can't use a key that has a loop, or a couplet that can't be reached from the start, even if my specimen wouldn't meet the flaw. The stranded couplets and the loop that I'm shown are really there.
5. Whatever parts I build a key from, I get a checked key or an error, and never a crash.
6. However my key was made, each couplet has two or more choices about characters, and a name or a couplet's number means just one thing.
7. When I'm told how many candidates an observation would leave, making it leaves that many. For a band, so does any value in it.
8. A misspelled character, state, amount or allowance is refused, and never quietly changes the answer. That includes a count written with commas for thousands.
9. A lead with a digit in it, unless it's in quotes, either goes to the couplet of that number or has the key refused.
10. A length gives the same answer in whichever unit it's written.
11. U+200B, U+00AD, U+2060 and U+FEFF never make two names of one.
12. Narrowing a character to some of its states never makes suggestions much slower than leaving it unknown.

## Other rules

### A key's text
- A line with a lone CR, a U+2028 or another of Unicode's line breaks in the middle is refused, even if it's a comment.
- Couplet numbers needn't be in order. A character or a state needn't be used.
- No name can contain `->`. A character's name can't contain `:`, `=` or `;`, or begin like a comment or a couplet. A state can't contain `,` or `;`, or be `?`. An invisible character doesn't get a name past the rules about `?` and how it begins.
- A line that begins with `measure ` or `count ` is a choice if it has `=` or `->`, so a character can be called `count`. Like `character`, those two words are in lower case.
- All that follows `count ` is the count's name. So after `count stamens, within 1`, a choice about `stamens` is refused.

### Amounts and allowances
- Their words have spaces around them, so `3to8`, `over3` and `within2` are refused. A number has ASCII digits on both sides of any point, so `.5` and `5.` are refused.
- A count's amounts may overlap, and be in any order.
- An amount's unit is compared as a name is, and a suggestion shows the unit as it was declared.
- An allowance follows a comma, so `cm within 2` is refused. It can't be a range even of one value, such as `2 to 2`.

### Which mistake is reported
- Only the first mistake that's found in a key's text is reported. Declarations, couplets' numbers and missing arrows are checked through the whole text, before the rest of any choice.
- `Draft.new` reports only the first mistake: one in a character, and then in the order of the couplets and their choices, with a choice's conditions before its lead.
- Stranded couplets and a loop are only shown once the text or the parts have no such mistake. The loop may be among the stranded couplets.
- If one of a list's amounts is bad, in a key's text or the command's arguments, the message quotes them all.

### Identifying
- The command refuses two observations of one character. In the library, the later one replaces the earlier.
- Suggestions that tie at worst are ranked by their average, over the states or bands that leave any candidate, and then by the order of their declarations.
- The command suggests only characters that can rule out a candidate by themselves, even if there's just one left to confirm. If there are none and several candidates remain, it lists the characters that are still open, by name alone, if there are two or more, though they may not help either. Otherwise it says that nothing can tell the candidates apart.
- Suggestions may take time that grows with the square of a key's size.
- When no taxon fits, nothing goes to standard output.
- Control characters in a name are replaced when it's printed, and are written as escapes on standard error.
