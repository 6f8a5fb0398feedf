# Notes

## Rules that must always hold
1. A taxon that fits what I observed is never left out of the answer. So if what I give includes the specimen's true states and values, its taxon is listed. For a measure with an allowance, it's enough that my reading is within that of the true value.
2. Becoming less sure of a character, as by widening an amount or raising an allowance, never removes a candidate.
3. A taxon is only offered if the key gets to it by choices that my observations allow.
4. I can't use a key that has a loop, or a couplet that can't be reached from the start.
5. If my key is refused for that, the stranded couplets and the loop that I'm shown are really there.
6. When I'm told how many candidates an observation would leave, making it leaves that many. For a band, so does any value in it.
7. A misspelled character, state, amount or allowance is refused, and never quietly changes the answer.
8. However my key was made, each couplet has two or more choices about characters, and a name or a couplet's number means just one thing.
9. A lead with a digit in it, unless it's in quotes, either goes to the couplet of that number or has the key refused.
10. Whatever parts I build a key from, I get a checked key or an error, and never a crash.
11. A length gives the same answer in whichever unit it's written.
12. A count written with commas for thousands is refused, and never quietly changes the answer.
13. U+200B, U+00AD, U+2060 and U+FEFF never make two names of one.
14. Narrowing a character to some of its states never makes suggestions much slower than leaving it unknown.

## Other rules
- Each choice is judged by itself, even where a path asks about one character twice. That goes for candidates and for which couplets can be reached, so `check` passes a couplet that no one specimen can get to. A taxon too many is the safe mistake.
- `Type A` and `Type a` in a key's text are one taxon, with no warning, and it's shown by its first spelling.
- Suggestions may take time that grows with the square of a key's size, since no real key has 10,000 characters.
- Candidates are listed in the order that the key first names them, and spelled as they are there. For a draft that's built by hand, that's its list of taxa.
- Only the first mistake that's found in a key's text is reported. Declarations, couplets' numbers and missing arrows are checked through the whole text, before the rest of any choice. Once it can be read, every stranded couplet is shown, along with one loop, which may be among the stranded couplets.
- `identify` refuses a flawed key, even if this specimen wouldn't meet the flaw.
- A line with a lone CR, a U+2028 or another of Unicode's line breaks in the middle is refused, even if it's a comment.
- A lead to a couplet that doesn't exist is refused, and so is a choice that names one character twice. Couplet numbers needn't be in order. A character or a state needn't be used.
- `Draft.new` reports only the first mistake: one in a character, and then in the order of the couplets and their choices, with a choice's conditions before its lead. It says nothing of stranded couplets or loops. A negative position is a mistake like any other.
- A draft that's built by hand is refused if two characters, two states of one character or two taxa have the same name, two couplets have the same number, a couplet has fewer than two choices, or a choice asks about no character or about one twice. One such defect is shown, along with any stranded couplets and loop.
- In a key's text, no name can contain `->`. A character's name can't contain `:`, `=` or `;`, or begin like a comment or a couplet. A state can't contain `,` or `;`, or be `?`. An invisible character doesn't get a name past the rules about `?` and how it begins.
- A line that begins with `measure ` or `count ` is a choice if it has `=` or `->`, so a character can still be called `count`. Like `character`, those two words are in lower case.
- An amount's words have spaces around them, so `3to8` and `over3` are refused. A number has ASCII digits on both sides of any point, so `.5` and `5.` are refused. Leading zeros don't matter.
- Units are compared as names are, so `MM` is `mm`. A suggestion shows the unit as it was declared.
- A count's amounts may overlap, and be in any order. If one is bad, the message quotes them all.
- The bands of a measure with an allowance are readings, and not true values, so that rule 6 holds. With `within 0.2`, choices that part at 3 give the bands `under 2.8`, `2.8 to under 3.2` and `3.2 or more`.
- Bands cover just the readings that I gave, and not all that they count as. So a measure isn't suggested after `2.9`, and I may be told that no further observation can tell the candidates apart, though a reading of `2.7` would. Measuring again changes an observation, and isn't a further one.
- An allowance follows a comma, and `within` has a space after it, so `cm within 2` and `cm, within2` are refused. So is a range that has just one value, such as `2 to 2`.
- Only a measure's line is searched for an allowance, since other names can have such words in them. `count stamens, within 1` declares a count with that whole name, so a choice about `stamens` is refused. After a character's states, `within 1` is one more state.
- The command refuses two observations of one character. In the library, the later one replaces the earlier.
- Suggestions that tie at worst are ranked by their average, over the states or bands that leave any candidate, and then by the order of their declarations.
- The command suggests only characters that can rule out a candidate by themselves, even if there's just one left to confirm. If there are none and several candidates remain, it lists the characters that are still open, by name alone, if there are two or more, though they may not help either. Otherwise it says that nothing can tell the candidates apart.
- When no taxon fits, nothing goes to standard output.
- Control characters in a name are replaced when it's printed, and are written as escapes on standard error.
