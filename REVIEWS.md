# Reviews

## 2027-01-08, at 74358f0
I found no wrong answer, lost sample or crash, and one bug of speed. Everything was tried from C++,
against the release build.

### Bug: a season of many dates takes minutes, where the same renders take seconds
**Input.** 100 visible beds, numbered from 0, and dates of 900 minutes, with a step of 30 and 16 renders
at a time. On date `d`, bed `b` is shaded for 120 minutes from `(37b + 11d) % 700`. There are no edits.
Renders take no time, and each report is followed by an update, as in hosts/cpp/designer.hpp.

| Job | What the library did | The same dates or bed, studied apart |
|-|-|-|
| 366 dates, until selected bed 59 is resolved | Not done when I stopped it at 350 s | 2.0 s, with only that bed in the garden |
| 52 dates, until settled (25,024 renders) | 65 s | 1.2 s, with a Director for each date |
| 12 dates, until settled (5,751 renders) | 2.8 s | 0.2 s, with a Director for each date |

With 24-hour days and up to 47 changes of light in each, 52 dates weren't done after 8 minutes, and 52
Directors took 7 s.

**The right answer** is the same totals in seconds. A date for each week or day is allowed, and dates
were added to replace a Director for each month. This time is all spent on the caller's thread, so more
rendering threads don't help. README.md does give the cost of one update, and advises fewer dates, but a
reader wouldn't learn from it that one selected bed can take minutes.

### Gaps for the owner to decide
README.md or NOTES.md names each of these, so I don't count them as bugs. The first two are NOTES.md's
open questions. Their garden has 60 beds on 8 dates of 24 hours, with a step of 30.
1. **Selecting a hidden bed hardly helps.** Its season took 9,244 renders, against 828 if it's visible
   and 9,237 for a visible bed with no selection. The ticket makes no exception for hidden beds.
2. **A drag over the selected bed nearly stops the others.** With 16 renders a frame, they took 9,100
   frames, against 1,140 with no selection. If the drag only reached it on every tenth frame, they still
   weren't resolved after 40,000 frames, which is 640,000 renders.
3. **A short shadow can be found and then lost, with nothing shown as unresolved.** In a day of 720
   minutes with a step of 30, shade minutes 35 to 54 and report that reach. The totals are 700, 20, 0.
   Report the whole day with no change in the light, and they're 720, 0, 0. After random drags in the
   demo's garden, 107 of 6,400 settled totals were wrong, by up to 29 minutes. A step of 1 was exact.
4. **Removing, adding and selecting a bed on every frame starves the rest.** In the ticket's garden,
   doing that to bed 2 left 120 of bed 1's 121 minutes unresolved after 1,000 frames.
5. **A new Director counts an old one's render,** if it has a request in progress with the same number.

README.md says that an edited selected bed adds about 4 ms to an update with 366 dates. I saw 1 to 4 ms
with up to 10 beds at a step of 30. With 100 beds, the median went from 21 ms to 39, on a noisy machine.

### What else I tried
- The ticket's seven cases give its requests and totals.
- 20,000 random sessions agreed with a new model written from NOTES.md, in every request, cancellation,
  total and season, and in which calls were refused. They mixed selections, drags, hidden beds, removed
  and re-added beds and dates, late and repeated reports, days of 0 to 1440 minutes, and the extreme
  64-bit values for beds, reaches and settings. Another run of 300, with the caller under the address
  and undefined-behavior sanitizers, was clean.
- With no selection, 3,000 sessions gave the same answers as the library from before this ticket.
- The other beds were resolved during drags that swapped, cleared or hid the selection on every frame.
- In a copy, I made the selection's lead begin on any even request and never end. All 240 claims were
  still proved, though six tests failed. So when a bed counts as dragged over is only tested, and
  README.md now says so.

## 2027-01-08, at 83c8a4e
This one looked where the last didn't: at how a design program links the library, what a drag leaves
behind, large render limits and older callers. I found one serious bug and two small ones, using the
release build and GCC 12 on Linux.

### Bug 1: if two modules of one program link the library, a study never ends or the process aborts
**Input.** Two shared libraries each link libshade.a. Each has its own Director, and they share no data.

```cpp
// study.cpp
#include "shade.hpp"
extern "C" long NAME(int beds, int dates) {
  shade::Director d({720, 30, 4});
  for (int i = 1; i < dates; i++) d.add_date(i, 720, 1);
  for (int i = 0; i < beds; i++) d.add_bed(i, true);
  for (int i = 0; i < 10000 && !d.is_settled(); i++)
    for (auto &r : d.update().requests) d.report_render(r.id, std::vector(r.beds.size(), shade::Light::sun));
  long unresolved = 0;
  for (int i = 0; i < beds; i++) unresolved += d.season(i).unresolved;
  return unresolved;
}
```

    for n in a b; do
      c++ -std=c++17 -O2 -fPIC -shared -DNAME=$n -Iout -Ihosts/cpp study.cpp out/libshade.a -pthread -o lib$n.so
    done

Link a main program with `-L. -la -lb`, and call `a` and then `b` with the same arguments.

**The right answer** is 0 from both, since every render is reported (rule 5). It builds with no warning,
and README.md only says to include shade.hpp and link libshade.a.

**What it did,** in 20 runs out of 20. `a` always returned 0.

| Beds | Dates | `b` |
|-|-|-|
| 8 | 8 | 0, which is right |
| 9 | 1 | Didn't settle, with 5,922 of 6,480 minutes unresolved and no error |
| 60 | 8 | Didn't settle, with 341,880 of 345,600 minutes unresolved and no error |
| 1 | 9 | Aborted the process, with `shade: MissingKey at bed.stet:98` |
| 4 | 12 | Aborted in the same way |

It's the same if `a` is in the main program and only `b` is a shared library. Both were right when built
with `-O0`, `-fvisibility-inlines-hidden` or `-Wl,-Bsymbolic`, when loaded by a plain `dlopen`, and when
linked into one executable. So a debug build or a small garden won't show it.

**A plug-in that's lent the program's Director fails too,** even with `-fvisibility=hidden` and a plain
`dlopen`, if each links libshade.a. With 8 beds its `report_edit` calls were accepted. With 9 or 60, every
one threw "there's no such bed", for beds that were in the garden.

### Bug 2: after a slow drag, each update is many times slower, and stays so
**Input.** 100 visible beds on one date of 1440 minutes, with a step of 30 and 16 renders at a time.
Every bed is shaded for 120 minutes from `s`, which starts at 0. On each frame, report a reach of `s` to
`s + 120` on every bed, add 1 to `s`, and report up to 16 renders. Stop at 1300, and settle.

**The right answer,** by README.md, is about 0.07 ms for a report and update, and "up to twice that after
every bed has been edited".

**What it did.** They took 0.04 ms after the first frame, 0.4 ms after 650, and 0.8 ms at the end. The
heap grew from 1.5 MB to 6. Both stayed there until a reach covered the whole day. The totals were right.
Samples are limited to one a minute, so rule 8 holds in the limit. It takes tight reaches, and renders
that keep up. A round tree dragged past 100 beds cost 6 times as much if every frame was settled, and
no more than twice if not. With the demo's wide reaches I saw no steady growth.

### Bug 3: some programs from before there were dates no longer build
NOTES.md says that they still do. Each of these compiles at 2bff08a, and is an error now:
- `struct Job : shade::Request {};`, and then `auto [id, minute, beds] = job;`.
- Passing an item of `update().totals` to a function that takes `const shade_BedTotals &`.
- `union { shade::BedTotals b; int k; } event;`.

### More on the last review's bug of speed
Fewer updates don't avoid it. In that garden, I reported all the renders in progress before each update.
52 dates still took 12 to 17 s, at limits of 16, 256 and 4,096 renders. With 366 dates and a limit of a
million, the first `update` alone took 12 s, and the study wasn't done after 9 minutes.

### More gaps for the owner to decide
README.md or NOTES.md allows each of these.
1. **Short spells that repeat can make a total wrong by hours.** With a step of 30, shade a bed for minutes
   5 to 24 of every half hour, as slats might. Its 720 minutes settle as 720, 0, 0, and should be 240, 480, 0.
2. **A drag over one hidden bed stops the other hidden beds.** With a step of 60 and one render a frame,
   reach minutes 0 to 119 of one. After 1,000 frames, another had 719 of its 720 minutes unresolved.
3. **A visible bed waits while hidden beds are measured in its renders.** Alone, it needed 35 lights. With
   1,000 hidden beds, 26,016 were reported before it was resolved. That matters if each light is costly.
4. **One edit can cost more renders than the day has minutes.** Moving a different shadow on each of 1,000
   beds took 1,663 renders for a day of 900 minutes, where the first study took 850.

### What else I tried, and found right
- A Director that's built before `main`, moved to another thread, read by four threads at once, or used
  after a fork. Four Directors on four threads, a stack of 32 KB, and a changed floating-point mode.
- 20,000 beds numbered by multiples of 4,096, 2^32 or 2^44 were no slower. Replacing a bed 500,000 times
  or a date 20,000 times didn't grow the heap.
- With one date and no selection, a render takes about as long as before the selection was added, and
  about 1.3 times as long as before there were dates.
- README.md's three examples build and run together, and the demo does as C++20 and C++23.
- The demo's reaches covered every shaded minute of 100,000 random trees and dates.
