.figures { display: grid; flex: none; justify-items: end; line-height: 1.3; font-variant-numeric: tabular-nums }
