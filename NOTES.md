# Notes

## Open questions
- **Is one lynx before a snowfall the same lynx after it?** Tracks can't say, so the app never
  suggests it, and the whole winter's count has it twice unless the ranger joins the two by hand.
  She can also read the count for each spell between two snowfalls by itself.
- **May a walker take a report back?** The brief doesn't say. They may, since gloves slip. It then
  stops counting, but its answers are kept and the ranger can still read them.
- **Should a walker see the ranger's corrections?** They don't, since she may have worked one out
  from other people's reports.

## Who may do what
- A **visitor** can join or sign in, and nothing else.
- A **walker** is anyone who has joined. They report tracks, read their own reports, and take them
  back.
- A **ranger** can also read every report, record snowfalls, correct reports, set them aside, join
  and separate them, and invite or disable walkers. All rangers share one survey.
- An **admin** is a ranger who also gives out roles.

## Rules that always hold
1. I see only my own reports. Nothing that the server sends me tells me where anyone else has seen
   a track, or what the ranger has joined, corrected or set aside.
2. Nobody can send a report in my name, or take mine back.
3. My answers stay just as I sent them, whatever the ranger corrects.
4. Only a ranger records snowfalls, corrects reports, or joins and separates them.
5. A report belongs to at most one trail, and a trail is of one species.
6. Each trail counts as one animal, and so does each counted report that's in no trail.
7. Separating a report from its trail puts one animal back on the count.
8. Clean prints are never dated to before a snowfall that had stopped by the time they were seen.
9. A report is only offered as part of an animal if it agrees with another of that animal's reports
   in age, species and heading. Nothing is joined until a ranger says so.
10. A ranger's decision is refused if what she was looking at has changed since.

## Other rules
- A track can be reported for a week after it was seen. Its time is when the last question was
  answered, unless the walker sets it earlier.
- A report that's sent twice is saved once. A walker can send 60 in a day.
- An unsent report stays on the device until it's sent or thrown away, or the walker signs out.
- A snowfall is recorded once it has stopped. It can't overlap another, or last over two weeks.
- Prints are the same age if they were made in the same spell, which runs from the end of one
  snowfall to the end of the next. Snowed-in prints are from the spell before the latest snow.
- Snowed-in prints with no earlier snowfall that winter have no age. They're counted, but not
  offered.
- Recording or deleting a snowfall dates the reports again, and leaves the trails alone.
- Two headings agree if they're within 45°. "Can't tell" agrees with any, at the same marker only.
- Reports at two markers agree only if one lies within 45° of the other's heading, and within 3 km
  for a wolf or a wolverine, 2.2 km for a lynx, and 1.2 km for a fox or a moose. A hare's never do.
- Two reports of one age that head more than 90° apart aren't offered to each other.
- What the ranger has separated or kept apart isn't offered together again until she asks for it.
- By hand, she can join any reports of one species and one winter. She's warned if their ages or
  headings disagree.
- A "Not sure" report isn't counted, offered or joined until she names its species.
- A report leaves its trail if it's taken back, set aside or given another species. A trail that's
  down to one report is a single report again.
- When trails are joined, the one with the lowest number keeps its name.
- A winter runs from July to June, in UTC, and has its own count.
