# Notes

## Open questions
- **A key may ask about one character twice on a path. Should the two answers have to agree?** The spec says that an uncertain character means following all the choices it allows, so each choice is judged by itself. If color is unknown, a path that takes "red" and later "blue" is followed, though no one specimen could take it. That can keep a taxon too many, but never drops one. In the same way, a couplet counts as reachable if a chain of leads gets there, whatever the choices on the way ask for.

## Rules that must always hold
1. A taxon that fits what I observed is never left out of the answer.
2. Becoming less sure of a character never removes a candidate.
3. A taxon is only offered if the key gets to it by choices that my observations allow.
4. I can't use a key that has a loop, or a couplet that can't be reached from the start.
5. If my key is refused for that, the stranded couplets and the loop that I'm shown are really there.
6. When I'm told how many candidates an observation would leave, making it leaves that many.
7. A misspelled character or state is refused, and never quietly changes the answer.
