# Reviews

## 2027-01-07, after shields' thresholds (d01eb2e)

**No bug found.** Everything below was run from Go, against a release built as README.md says.

### What was tried
- 6,000 random battles (240,000 turns) that mix every feature. Each status could be rebuilt from the account, shields
  and casts included. Real-luck previews matched the turn, and so did a twin battle with no previews or refusals.
- 5,000 races after random hastes and slows. Equal and double speeds kept their rhythm, and forecasts came true.
- A setup's numbers at and beyond their limits, the largest seed, and ill-formed effects.
- Names with NUL, quotes, line breaks, a byte order mark, emoji or a million characters.
- 20,000 battles at once, played and closed by competing goroutines, and the demo with 1,000 seeds.

### For the owner to decide
README.md or NOTES.md allows each of these, but a player could be hurt by it. The worst is first. Ann and Imp have
100 health and a speed of 100, and Aegis is a shield of 20 with a threshold of 10.

1. **A heavy blow can pass a shield that waits for heavy blows.** Imp has Aegis and takes +100% damage, and Ann rolls 9.
   The account says "Imp faces 18 damage", Imp loses all 18, and the Aegis keeps 20. At +900% it loses 90. In the other
   direction, with -80% a roll of 10 is a scratch of 2, and wears the Aegis down. The ticket says that a blow is absorbed
   "if its damage is at least the threshold", so by the ticket both answers are wrong. But its answers would break
   rule 12. This is the open question in NOTES.md.
2. **A slow can be wasted on a creature that's later in the roster.** Slow is -90% for one turn. If Ann opens with it,
   Imp is already due, and they go on alternating as if she had passed. If she passes and Imp casts it, Imp has nine turns
   before her next. So among equally fast creatures, the roster decides what a change of speed is worth.
3. **A charm that has just broken still acts.** Imp gains Poison (4 at its turn's end), and then Trance (heals 10 at its
   turn's end, and breaks on damage). Its turn ends with "Poison fires", "Trance breaks", "Trance fires", and it's healed.
   A dispel at the same moment would have stopped Trance.
4. **A reaction can be spent on the defeated.** Priest's Mend heals another ally that's hurt. One blast defeats Imp and
   wounds Orc, in that order of the roster. Mend answers Imp's wound, does nothing and is used up, and Orc isn't healed.
5. **A scratch can destroy a shield that it passes by.** If Aegis also breaks on damage, a blow of 1 ends it with all 20
   unspent. The ticket says that such a blow "takes nothing from that shield", though also that it's a wound like any other.
6. **A charm that spreads can stall a small battle.** Plague lasts three turns, has the largest limit on stacks, and at its
   bearer's turn's end applies itself to all allies. Ann casts it once on one of four imps, and then everyone passes.
   Turn 18 takes 2 s, turn 19 takes 10 s, and turn 20 takes 45 s for 70,000 events. A call can't be canceled.
   README.md warns of the square, but its 1.5 s for 10,000 stacks is far less than this.

## 2027-01-07, a second look at the same code (8418d29)

**No bug found.** This looked where the review above didn't, from Go and against a release.

### What was tried
- A second engine, written in Go for this review, against 10,000 random battles of up to four teams (455,000 turns).
  Every event and cause matched. Its amounts were fixed, and it took the order of turns from the library.
- 2,000 battles with dice, each beside twins that shouldn't differ: definitions in another order, thresholds of 1,
  modifiers that cancel, a setup stored as JSON, and the same names for creatures, teams, abilities, charms and kinds.
  Low, average and high previews of the first turn were the same with another seed.
- The fairness of dice and misses, within a battle and across 200,000 seeds in even steps, such as 1, 2, 3.
- Memory running out at 1,250 points within the four calls. Each battle stayed aborted, and the others carried on.
  Nothing leaked over 400,000 turns with charms and casts, or 90,000 refused setups.
- The messages for 22 bad setups, and times with 16,000 definitions, 4,000 creatures and 16,000 shields.
- README.md's example from another module: plain, static, position-independent, and with Go's race and pointer checks.

### For the owner to decide
No stated rule is plainly broken by these, but each could hurt a user. The worst is first. Creatures have 100 health
and a speed of 100, unless a case says otherwise.

1. **All three previews can hide a likely defeat.** Ann has 5 health and deals 1d6. Imp has 6, and counters for 1d8.
   She survives with low, average and high luck, yet lost that very turn in 4,187 of 10,000 seeds. One luck sets both
   sides' dice, so low luck isn't her worst case. README.md says to show players those three, with no warning.
2. **README.md's own Riposte hits its owner.** It leaves out `Instigator`, which then means anyone. Give Imp that Riposte,
   for 5, and a poison of 2. Its turn ends with "Imp loses 2", "Imp's Riposte fires" and "Imp loses 5". The demo's
   Riposte says `Instigator: to.Enemy`, but the README's is the one that people will copy.
3. **A resistance can cost health over two steps.** Imp has Brittle (+50% to damage taken, breaks on damage), and Ann's
   ability deals 1 fire and then 50. Imp loses 51. With -60% to fire taken it loses 75, since the fire comes to 0 and
   doesn't break Brittle. So rule 12 holds of one blow, but not of a whole ability.
4. **A waiting counter can be drawn onto somebody else.** Ann's blast wounds Imp and Orc, who both counter enemies. Imp's
   counter hurts her, and her ally Bob answers by dealing 1 to all enemies. Orc then counters Bob's scratch, and never
   Ann's blast, which came first. If its counter answers anyone, a dying ally's burst can use it up on nobody.
5. **A cast at a defeated target can't be given up.** Ann begins a cast with a windup of 3, and Bob defeats its target
   at once. She can only pass for three more turns, and then it fizzles, even its step to all enemies.
6. **Sleep disarms a reaction to one's own defeat.** Imp has 5 health and an innate burst, like the demo's Collapse.
   If Ann puts it to sleep and then deals 5, its Sleep fades and nothing bursts.
7. **A repeated request can spend a second turn.** Ann has a speed of 300, and the same action is sent twice. Both are
   played. An action can't say which turn it's for, so the server has to catch retries, and README.md doesn't say so.
8. **The package doesn't build once it's vendored.** After `go mod vendor` in a module set up as README.md says,
   the build stops with "turnorder.h: No such file or directory".
9. **Printing a huge turn takes gigabytes.** For README.md's brawl of 1,000 creatures, `Turn.String` gives 1 GB, nearly
   all of it indentation, and Go's memory grows to 4 GB.
