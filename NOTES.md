# Notes

## Open questions
- **What do the anonymized requests look like?** The spec doesn't say. The command reads the
  combined log format of Apache and nginx, with any stable id in place of the client's address.
- **How many hunts are enough?** Three visitors, who make up at least 70% of those who found
  anything. Both numbers are options. Visitors who gave up don't count against a destination.
- **Is the page that held the dead link an unrelated tab?** Browsers usually send nothing for the
  Back button, so going back to that page looks just like having kept it open. It counts as part of
  the hunt. Tabs that were opened from it before the dead link don't.

## Rules that must always hold
1. A redirect is proposed only when enough separate hunts agree on its destination.
2. One visitor can't get a redirect proposed by trying again and again.
3. What someone does in an unrelated tab never counts as a hunt's success.
4. Proposed redirects never form a loop.
5. A proposed redirect never points at a missing page, and never replaces a page that works.
6. A link whose visitors wanted different things is reported as that, and gets no redirect.
