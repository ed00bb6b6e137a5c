# Reviews

## 2027-01-08, at 74358f0
I found no wrong answer, lost sample or crash, and one bug of speed. Everything was tried from C++,
against the release build.

### Bug: a season of many dates takes minutes, where the same renders take seconds
**Input.** 100 visible beds, numbered from 0, and dates of 900 minutes, with a step of 30 and 16 renders
at a time. On date `d`, bed `b` is shaded for 120 minutes from `(37b + 11d) % 700`. There are no edits.
Renders take no time, and each report is followed by an update, as in hosts/cpp/designer.hpp.

| Job | What the library did | The same dates or bed, studied apart |
|-|-|-|
| 366 dates, until selected bed 59 is resolved | Not done when I stopped it at 350 s | 2.0 s, with only that bed in the garden |
| 52 dates, until settled (25,024 renders) | 65 s | 1.2 s, with a Director for each date |
| 12 dates, until settled (5,751 renders) | 2.8 s | 0.2 s, with a Director for each date |

With 24-hour days and up to 47 changes of light in each, 52 dates weren't done after 8 minutes, and 52
Directors took 7 s.

**The right answer** is the same totals in seconds. A date for each week or day is allowed, and dates
were added to replace a Director for each month. This time is all spent on the caller's thread, so more
rendering threads don't help. README.md does give the cost of one update, and advises fewer dates, but a
reader wouldn't learn from it that one selected bed can take minutes.

### Gaps for the owner to decide
README.md or NOTES.md names each of these, so I don't count them as bugs. The first two are NOTES.md's
open questions. Their garden has 60 beds on 8 dates of 24 hours, with a step of 30.
1. **Selecting a hidden bed hardly helps.** Its season took 9,244 renders, against 828 if it's visible
   and 9,237 for a visible bed with no selection. The ticket makes no exception for hidden beds.
2. **A drag over the selected bed nearly stops the others.** With 16 renders a frame, they took 9,100
   frames, against 1,140 with no selection. If the drag only reached it on every tenth frame, they still
   weren't resolved after 40,000 frames, which is 640,000 renders.
3. **A short shadow can be found and then lost, with nothing shown as unresolved.** In a day of 720
   minutes with a step of 30, shade minutes 35 to 54 and report that reach. The totals are 700, 20, 0.
   Report the whole day with no change in the light, and they're 720, 0, 0. After random drags in the
   demo's garden, 107 of 6,400 settled totals were wrong, by up to 29 minutes. A step of 1 was exact.
4. **Removing, adding and selecting a bed on every frame starves the rest.** In the ticket's garden,
   doing that to bed 2 left 120 of bed 1's 121 minutes unresolved after 1,000 frames.
5. **A new Director counts an old one's render,** if it has a request in progress with the same number.

README.md says that an edited selected bed adds about 4 ms to an update with 366 dates. I saw 1 to 4 ms
with up to 10 beds at a step of 30. With 100 beds, the median went from 21 ms to 39, on a noisy machine.

### What else I tried
- The ticket's seven cases give its requests and totals.
- 20,000 random sessions agreed with a new model written from NOTES.md, in every request, cancellation,
  total and season, and in which calls were refused. They mixed selections, drags, hidden beds, removed
  and re-added beds and dates, late and repeated reports, days of 0 to 1440 minutes, and the extreme
  64-bit values for beds, reaches and settings. Another run of 300, with the caller under the address
  and undefined-behavior sanitizers, was clean.
- With no selection, 3,000 sessions gave the same answers as the library from before this ticket.
- The other beds were resolved during drags that swapped, cleared or hid the selection on every frame.
- In a copy, I made the selection's lead begin on any even request and never end. All 240 claims were
  still proved, though six tests failed. So when a bed counts as dragged over is only tested, and
  README.md now says so.
