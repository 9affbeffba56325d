.draft { border-style: dashed; background: none; box-shadow: none }
