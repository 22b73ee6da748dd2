# Notes

## Rules that must always hold
1. Once a slot has its show or its repeat, nothing replaces it: not a late download, a restart or a
   second worker.
2. Playout never gets a partial or corrupt file, whether it's a download or a repeat.
3. A show that's still missing at its cutoff gets a repeat, and no show gets one sooner.
4. A show that airs later never keeps a more urgent one waiting.
5. One bad server doesn't cost us the show. The mirror starts when the primary stalls or fails, and
   both are retried until the cutoff.
6. Stopping the worker loses no decision, and leaves no half-finished file behind.
