# Notes

## Open questions
- **Is one lynx before a snowfall the same lynx after it?** Tracks can't say, so the app never
  suggests it, and the whole winter's count has it twice unless the ranger joins the two by hand.
  She can also read the count for each spell between two snowfalls by itself.
- **May a walker take a report back?** The brief doesn't say. They may, since gloves slip. It then
  stops counting, but its answers are kept and the ranger can still read them.
- **Should a walker see the ranger's corrections?** They don't, since she may have worked one out
  from other people's reports.

## Who may do what
- A **visitor** can join or sign in, and nothing else.
- A **walker** is anyone who has joined. They report tracks, read their own reports, and take them
  back.
- A **ranger** can also read every report, record snowfalls, correct reports, set them aside, join
  and separate them, and invite or disable walkers. All rangers share one survey.
- An **admin** is a ranger who also gives out roles.

## Rules that always hold
1. I see only my own reports. Nothing that the server sends me tells me where anyone else has seen
   a track, or what the ranger has joined, corrected or set aside.
2. Nobody can send a report in my name, or take mine back.
3. My answers stay just as I sent them, whatever the ranger corrects.
4. Only a ranger records snowfalls, corrects reports, or joins and separates them.
5. A report belongs to at most one trail, and a trail is of one species.
6. Each trail counts as one animal, and so does each counted report that's in no trail.
7. Separating a report from its trail puts one animal back on the count.
8. Clean prints are never dated to before a snowfall that had stopped by the time they were seen.
9. Reports are only offered as one animal if they agree in age, species and heading. Nothing is
   joined until a ranger says so.
10. A ranger's decision is refused if what she was looking at has changed since.
