# eightslots

A task switcher that stretches a small processor's eight memory protection slots over many regions. SPEC.md describes it.
