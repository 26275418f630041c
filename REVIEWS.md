# Reviews

## 2027-01-07, after shields' thresholds (d01eb2e)

**No bug found.** Everything below was run from Go, against a release built as README.md says.

### What was tried
- 6,000 random battles (240,000 turns) that mix every feature. Each status could be rebuilt from the account, shields
  and casts included. Real-luck previews matched the turn, and so did a twin battle with no previews or refusals.
- 5,000 races after random hastes and slows. Equal and double speeds kept their rhythm, and forecasts came true.
- A setup's numbers at and beyond their limits, the largest seed, and ill-formed effects.
- Names with NUL, quotes, line breaks, a byte order mark, emoji or a million characters.
- 20,000 battles at once, played and closed by competing goroutines, and the demo with 1,000 seeds.

### For the owner to decide
README.md or NOTES.md allows each of these, but a player could be hurt by it. The worst is first. Ann and Imp have
100 health and a speed of 100, and Aegis is a shield of 20 with a threshold of 10.

1. **A heavy blow can pass a shield that waits for heavy blows.** Imp has Aegis and takes +100% damage, and Ann rolls 9.
   The account says "Imp faces 18 damage", Imp loses all 18, and the Aegis keeps 20. At +900% it loses 90. In the other
   direction, with -80% a roll of 10 is a scratch of 2, and wears the Aegis down. The ticket says that a blow is absorbed
   "if its damage is at least the threshold", so by the ticket both answers are wrong. But its answers would break
   rule 12. This is the open question in NOTES.md.
2. **A slow can be wasted on a creature that's later in the roster.** Slow is -90% for one turn. If Ann opens with it,
   Imp is already due, and they go on alternating as if she had passed. If she passes and Imp casts it, Imp has nine turns
   before her next. So among equally fast creatures, the roster decides what a change of speed is worth.
3. **A charm that has just broken still acts.** Imp gains Poison (4 at its turn's end), and then Trance (heals 10 at its
   turn's end, and breaks on damage). Its turn ends with "Poison fires", "Trance breaks", "Trance fires", and it's healed.
   A dispel at the same moment would have stopped Trance.
4. **A reaction can be spent on the defeated.** Priest's Mend heals another ally that's hurt. One blast defeats Imp and
   wounds Orc, in that order of the roster. Mend answers Imp's wound, does nothing and is used up, and Orc isn't healed.
5. **A scratch can destroy a shield that it passes by.** If Aegis also breaks on damage, a blow of 1 ends it with all 20
   unspent. The ticket says that such a blow "takes nothing from that shield", though also that it's a wound like any other.
6. **A charm that spreads can stall a small battle.** Plague lasts three turns, has the largest limit on stacks, and at its
   bearer's turn's end applies itself to all allies. Ann casts it once on one of four imps, and then everyone passes.
   Turn 18 takes 2 s, turn 19 takes 10 s, and turn 20 takes 45 s for 70,000 events. A call can't be canceled.
   README.md warns of the square, but its 1.5 s for 10,000 stacks is far less than this.
