import ./words { spell, spell_mutters }

expect swaps(spell("DRIP"), spell("TREE")) == spell_mutters("DT IE PE")
expect swaps(spell("BILLS"), spell("BLOOM")) == spell_mutters("IL LO SM")
expect swaps(spell("TREE"), spell("TREE")).is_empty()

expect is_broken(spell("CAKE"), spell("LAKE"))
expect is_broken(spell("TENT"), spell("DEET"))
expect not is_broken(spell("LAKE"), spell("LAKE"))
expect not is_broken(spell("TREE"), spell("DRIP"))
