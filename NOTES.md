# Notes

## Open questions
SPEC.md is a short brief, so these were decided without the team.
- **What do the loggers export?** Plain CSV with a time and a Celsius reading is assumed, with one outdoor log for the whole trial.
- **How hot do the loggers get?** A fire is taken to put its logger at least 25 °C above the outdoor reading. That hasn't been tried on real logs.
- **Is a short lull before a refueling cooking?** It's counted, since only the cooling after the last fuel is a tail.

## Rules that must always hold
1. Warming that merely follows the outdoor reading never counts as cooking.
2. A stove's cooling tail never counts as cooking.
3. Two stoves burning together make one meal, and every episode is in exactly one meal.
4. A day with a dead logger is never counted as a day without use.
5. A dead logger on one stove never makes another stove's share look larger.
6. No minute of a stove's cooking is lost or counted twice.
