# stove-meals
Finds cooking and meals in the temperature logs of a cookstove trial. SPEC.md has the brief.
