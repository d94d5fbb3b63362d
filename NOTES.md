# Notes

## Open questions
The spec is silent on these. Each has the answer that the program gives today.

- **Is finishing the same as signing off?** No. A crew needs time to walk its list, and another crew
  could close one of those valves and start cutting meanwhile. So `finish` gives the list and
  reserves its valves, and `signoff` ends the job once they're open.
- **May a protected building be cut off by one job, on purpose?** No, and there's no override.
- **Who may finish or sign off a job?** Whoever gives its crew's name. That catches a mistyped job,
  but it isn't a password: anyone who can write the shared folder is trusted.

## Rules that must always hold
1. I'm never told to open a valve that another crew's isolation relies on.
2. If I close the valves on my approved list, no water can reach my pipes, and none of those valves
   is known to be broken or is about to be opened by another crew.
3. Jobs that together would cut off a protected building are never both approved, even if both
   crews ask at the same moment.
4. Once I've seen my list, my claims survive any crash, and only my sign-off ends my job.
5. No valve is forgotten: each one that I closed is on my list to open, or is held by another job.
6. The count of dry buildings is right for all the current jobs together.
