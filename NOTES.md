# Notes

## Open questions about the spec
- **Should a preview show the real dice?** The spec only says that it never alters them. A player
  who saw the real rolls could pick the action that rolls best, so the caller chooses: the real
  rolls, or low, average or high ones that give nothing away.
- **May an effect end early?** "Lasts exactly three" is taken to mean that time and speed never
  shorten or stretch it. It can still be dispelled, used up, broken by damage or replaced, or end
  with its bearer's defeat, and the account then says which.
- **What is one chain, and one reaction?** A chain is all that happens in one turn. A reaction is
  one creature's use of a named reaction, so two creatures that both know Riposte each get theirs.

## Rules that must always hold
1. An effect that lasts three of my turns lasts exactly three, however my speed changes.
2. None of my reactions fires twice in one chain, and every chain ends.
3. If my action is refused, I've spent nothing: no mana, no turn and no dice.
4. Previewing a turn never changes what the dice roll later.
5. Nobody acts ahead of a creature whose turn comes sooner, and the defeated get no turns.
6. Every change is in the turn's account, and points back to what caused it.
