# Whichever Line You Join

A terminal board game for two cursed shoppers. SPEC.md describes it.
