import ./helpers { ann_uses, arena, damage, deal, put_on }

test "wounds and absorptions name their kind, if any" {
  var battle = arena([damage(1), deal(5, "fire"), damage(1)])
  put_on(edit battle, "Imp", ["Ward"])
  expect ann_uses(edit battle) == """
    Imp's Ward absorbs 1 damage.
    Imp's Ward absorbs 3 fire damage.
    Imp's Ward is used up.
    Imp loses 2 health to fire, and has 98.
    Imp loses 1 health, and has 97.
    """
}
