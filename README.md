# shade
A library for C++ that chooses which sun positions to render next while a designer edits a garden.

Your program owns the geometry and the rendering threads, and reports edits and finished renders. The
library asks for coarse times of day first, and then bisects each change between sun and shade down to
the minute. It returns the renders to cancel, the renders to start, and each bed's sunny, shaded and
unresolved minutes, on each date and over the whole season. An edit only drops the samples that it
reaches. Every second request for the visible beds goes to the minute that edits have left alone
longest, so the beds and dates that a drag doesn't reach keep improving. Select a bed to have its
season resolved first.

## Build it and run the demo

    stet release shade.stet --lib c -o out
    c++ -std=c++17 -O2 -Iout hosts/cpp/demo.cpp out/libshade.a -pthread -o out/demo
    out/demo

The demo studies March to October, and drags a tree while four threads render. It prints June's hours
of sun and the season's average a day as they improve, each with the hours that are unresolved:

    300 renders later (999 renders requested so far, 15 canceled)
      roses     ############################.. June 15.7 h  season 12.3 h + 0.1?
      herbs     #########################..... June 14.0 h  season 11.2 h + 0.1?
      tomatoes  ###################........... June 10.5 h  season  8.6 h + 0.1?
      ferns     ############?????............. June  6.7 h + 3.0?  season  7.3 h + 2.1? (hidden)

## Use it
Include hosts/cpp/shade.hpp and link out/libshade.a. Times are whole minutes after sunrise.

```cpp
#include <cstdio>
#include "shade.hpp"

// Stands in for your renderer. The bed is shaded for two hours from `shade_start`.
static void study(shade::Director &director, int shade_start) {
  while (!director.is_settled()) {
    for (const shade::Request &request : director.update().requests) {
      bool is_shaded = shade_start <= request.minute && request.minute < shade_start + 120;
      std::vector lights(request.beds.size(), is_shaded ? shade::Light::shade : shade::Light::sun);
      director.report_render(request.id, lights);
    }
  }
}

int main() {
  shade::Director director({/*day_length=*/720, /*coarse_step=*/30, /*max_renders=*/4});
  director.add_bed(1, /*is_visible=*/true);
  study(director, 200);

  // A tree moves. The reach covers where its shadow was, and where it is now.
  director.report_edit({/*bed=*/1, /*first=*/200, /*last=*/319});
  director.report_edit({/*bed=*/1, /*first=*/660, /*last=*/779});
  study(director, 660);
  std::printf("%d minutes of sun\n", int(director.totals(1).sunny));  // 660 minutes of sun
}
```

That studies date 0, which every Director starts with, and which a call means if it names no date.
For a season, add more dates, and render each request with the sun of its `date`:

```cpp
director.set_days(/*date=*/0, /*days=*/30);
director.add_date(/*date=*/1, /*day_length=*/630, /*days=*/31);
director.show_date(1);  // Its work now goes first.
director.report_edit_on(/*date=*/1, {/*bed=*/1, /*first=*/150, /*last=*/400});
double average_hours = director.season(/*bed=*/1).sunny / 60.0 / (30 + 31);
```

hosts/cpp/designer.hpp shows the same with threads and cancellations.

When the designer clicks a bed, select it:

```cpp
director.select_bed(1);  // Its minutes now go before the other beds', on every date.
// Update and report renders as usual, until director.season(1).unresolved is 0.
director.clear_selection();
```

The renders in progress go on, and the selected bed takes their places as they come free. Places that
it has no use for go to the other beds. There are two exceptions to its going first:
- **A selected bed that's hidden still waits for the visible beds.** It only goes before the other
  hidden ones, so make it visible if the designer is waiting for it.
- **A drag over the selected bed gives up at most one request a frame,** to the minute that has been left
  alone longest. So the other visible beds keep improving, though slowly. NOTES.md has the exact rule.

| Call | What it does |
|-|-|
| `add_bed`, `remove_bed`, `set_visible` | Say which beds there are, and which the designer can see |
| `select_bed`, `clear_selection` | Say which one bed goes first, if any. Removing that bed clears the selection |
| `add_date`, `remove_date`, `set_days`, `show_date` | Say which dates there are (0 to 365), how many days each stands for (0 to 366), and which one is shown. That one can't be removed |
| `report_edit_on`, `report_edit` | Say that the light on a bed may have changed on a date, from minute `first` to `last`, inclusive |
| `report_render` | Gives one light for each of a request's beds, in the request's order |
| `update` | Returns `canceled`, `requests`, and the `totals` and `seasons` that changed. Requests and totals have a `date`. Call it after any batch of reports |
| `totals_on`, `totals`, `season` | Read a bed's totals on a date, or its season, which is the sum of each date's totals times its days |
| `is_settled` | Reads whether every bed is fully resolved on every date |

- Render each request from geometry that has every edit you reported before its `update`.
- Report renders in any order. One that's stale, canceled or repeated is ignored. Every request has
  to be reported unless it's canceled, so if a render fails, try it again.
- Report each render to the Director that asked for it. Every Director numbers its requests from 1,
  so if you replace one, as for a new place, discard the old one's renders that are still to come.
- **A reach only covers one date,** so report an edit on each date that it may affect.
- A reach may be too wide, but never too narrow. If a bed itself moves, report its whole day on every
  date. Don't just remove and add it on each frame. A new bed counts as left alone longest, so it could
  take every render from the others. The same goes for a date.
- So that older programs still build, a structured binding such as `auto [bed, totals]` leaves out
  `date` and `seasons`. Read those by name.
- A Director has no lock, so call it from one thread or guard it with a mutex.
- A mistaken call throws `shade::Refused`. Running out of memory ends the process.
- **A spell of sun or shade that's shorter than `coarse_step` can be missed,** since the minutes
  between two samples that agree count as the same light. Whether it's found depends on the reaches
  that you reported and their order, so one garden can have different totals.
- **Short spells that repeat can make a total wrong by hours,** with nothing shown as unresolved. Under
  slats that shade minutes 5 to 24 of every half hour, a step of 30 only ever sees sun, and gives a day
  of 720 minutes all 720, where the bed gets 240.
- **For exact totals, choose a step that's no longer than the shortest spell of sun or of shade** on any
  bed and date, leaving aside the day's first and last spells. Those slats let the sun through for 10
  minutes at a time, so a step of 10 is exact. A step of 1 always is.

## Programs from before there were dates
They still build, and get the same answers, apart from three known kinds that need a small change.

| If a program | Write this |
|-|-|
| Derives a type from `Request`, `BedTotals` or `Update`, and unpacks one with `auto [id, minute, beds] = job` | `auto [id, minute, beds] = static_cast<shade::Request &>(job)`, or read the fields by name |
| Names the fields as it builds a `BedTotals`, as in `{.bed = 1, .totals = t}`, or leaves out the braces around each one in an array | `{1, t}` |
| Unpacks one of shade.h's `shade_Request`, `shade_BedTotals` or `shade_Update`, which have gained a field | One more name, such as `auto [bed, totals, date]` |

## Shared libraries and plug-ins
Each module that includes shade.hpp links libshade.a, with any visibility and optimization:

    c++ -std=c++17 -O2 -Iout -Ihosts/cpp program.cpp out/libshade.a -pthread -ldl -o program
    c++ -std=c++17 -O2 -Iout -Ihosts/cpp -fPIC -shared -fvisibility=hidden plug_in.cpp out/libshade.a \
      -pthread -o plug_in.so

A module can have Directors of its own, or be lent a `shade::Director &`. Every call runs in the copy
of the library that made the Director, so it gives the same answers from any module. Build all the
modules from the same shade.hpp and the same release, which nothing checks.

Two things can't work. In both, the first call ends the process with "this Director was made by
another module's copy of the library", however small the garden.
- **Calling a Director after the plug-in that made it was unloaded.** Make it in the program, or link
  the plug-in with `-Wl,-z,nodelete`. It can still be destroyed.
- **Lending a plain `shade_Director`** from shade.h to a module that has its own copy. Lend a
  `shade::Director`.

## What's proved
The proofs are about the Stet library. They stop at its C interface, and take your reaches and your
lights on trust. They assume that each call is made in the copy of the library that made the Director.
- **No stale samples.** After an edit, no minute in its reach counts as sun or shade on that date. A
  sample there can only come from a request made after the edit, and is the light that you reported
  for that bed.
- **A sample only counts for its request's date.** A removed date's samples are gone, and if its number
  is added again, no earlier request counts for it.
- **Other samples are kept.** One is only dropped if an edit reaches it or its bed or date is removed.
  Showing a date or changing its days drops none.
- **Selecting a bed or clearing the selection changes nothing else,** so it drops no sample, changes no
  total and cancels no render. The selected bed is always one that's in the garden.
- **The totals add up.** Every bed has totals on every date. Sunny, shaded and unresolved each count the
  minutes of their kind, and sum to the day's length. An update lists all that are new or have changed.
- **A season agrees with its dates.** Each of its totals is every date's times its days, and they sum to
  the season's length. An update lists every season that's new or has changed.
- **Nothing that's kept for speed is ever out of date.** Every total and season that a call returns is
  that of the samples which count at that moment.
- **The totals are true,** if a bed's samples are right and none of its spells is shorter than the
  coarse step. Its real minutes of sun are then always between `sunny` and `sunny + unresolved`.
- **Visible beds come first.** After an update, a visible bed only waits for a request if all
  `max_renders` are at work for visible beds, whatever the dates. No more than that many are ever in
  progress.
- **Only changes are refined.** A new bed or date needs samples at the coarse times and no others. An
  edit leaves just the coarse times and the middle to sample in its reach. A sample only adds a minute
  that's halfway to a neighboring sample of the other light.
- **The most urgent minute is next,** of all that any bed is waiting for on any date. Visible beds go
  before hidden ones, and the selected bed is first in its group, unless it's being dragged over.
  After that, the order is:
  1. The minutes that edits have left alone longest, but only on every second request for visible beds.
     A minute is left alone from the last reach that covered it on that bed and date.
  2. The shown date's coarse times, and then its widest gap.
  3. The other dates' coarse times, and then their widest gap.
  4. The lower date, and then the earlier minute.
- **A visible selected bed isn't passed over.** If it's still waiting after an update, it shares each of
  that update's requests, unless it's being dragged over. Even then it only gives way on every second
  request, and only to a minute that has been left alone longer.
- **A drag can't take every render.** While a visible bed waits to have a minute requested, at least
  every second request is for a visible bed's minute that has been left alone as long or longer. A
  visible selected bed may take those turns too, but if it takes one and is then reached again, it
  can't take the next.
- **Tracking a drag takes limited room:** at most one number for each minute of each bed and date.
- **The right renders are canceled.** An update cancels each one that no bed can count, and never one
  that a visible bed is waiting for. A hidden bed only loses one if a visible bed was waiting for a
  request, and the update leaves no place free.
- **The totals only improve.** A resolved minute keeps its light until its bed is edited, or its bed or
  date is removed. Between changes to the garden or the dates, a season's sunny and shaded minutes
  never go down.
  An update always returns, and leaves a request in progress while any minute is unresolved.
  Reporting a render resolves its minute for every bed that's still waiting for it.
- **A refused call changes nothing,** and a call is refused exactly when it has a value out of
  range, a duplicate or unknown bed or date, a backward reach, or the wrong number of lights for a
  request in progress, or would remove the shown date.
  shade.hpp also refuses a light that's neither sun nor shade, which is only tested.
- **Every call checks which copy of the library made its Director.** That the check tells two copies
  apart is only tested.
- No index or sum goes out of range, apart from counters that would need 2^63 steps.

**When the selected bed starts and stops counting as dragged over is only tested.** It starts if a reach
touches the bed while the selection is going ahead of minutes that have been left alone longer, so one
more edit is enough. It stops once the bed has given up a request, or no such minute is waiting.

## What's only tested
These are tested by examples and by random sessions against a plain model (tests/sessions.tests):
- Which minutes are the coarse times. The proofs only show that they're at most a step apart.
- A whole study comes to an end, and a visible bed that a drag doesn't reach is fully resolved while the
  drag goes on. Only the progress of each step is proved.
- The count of the visible beds' requests carries on across the times when none of them is waiting.
- An update lists its requests once each, in the order that they were chosen, and its totals a bed at a
  time. It lists no totals or seasons that are unchanged, and cancels nothing that wasn't in
  progress.
- No more of the hidden beds' renders give way than the visible beds need, and the newest does so first.
- The count that `report_render` returns.
- A frame of a drag costs the selected bed no more than one request, and changing the selection during a
  drag doesn't starve the other beds.

Which reason a refusal gives is tested by examples alone.

Nothing in C++ is proved. test/hosts.sh tests that shade.hpp passes on each call, refusal, date and
bed's visibility, frees all that the library returns, and never carries on with a request lost for lack
of memory. It builds a program that knows nothing of dates. It also runs a design program with four
rendering threads, a Director that several threads share under a mutex, studies of up to 5,000 beds,
drags in gardens of up to 1,000, and a drag of 100,000 frames whose memory has to stay bounded.
test/season.sh runs drags with 12 dates and with 366. test/selection.sh waits for a selected bed among
60 on 8 dates, and drags over one. test/modules.sh makes each call from a program, two shared libraries
and a plug-in, under three sets of flags. test/speed.sh compares the time for many dates with that for
one, and the time after a slow drag with that after a single move. The heap's limit is only tested too.

## Time and memory
These are for 24-hour days with a step of 30, and 16 renders at a time.

A report and its update take time for each bed, but very little for the dates that haven't changed.

| A report and update, in ms | No selection | With a selected bed | With one that was edited on every date |
|-|-|-|-|
| 100 beds on 1 date | 0.05 | 0.05 | 0.05 |
| 1,000 beds on 1 date | 0.7 | 0.7 | 0.7 |
| 100 beds on 12 dates | 0.07 | 0.08 | 0.08 |
| 100 beds on 366 dates | 0.06 | 0.09 | 0.15 |

It's up to a third more after every bed has been edited. The first update after a bed is added, removed,
shown or hidden has to look at every date, which takes 2 to 4 ms for 100 beds on 366.

With days of 900 minutes and one shadow on each of 100 beds, 52 dates settle in under a second, and all
366 in 6 s. A selected bed's 366 dates take about a second.

**A drag with 12 dates and 100 beds takes about 4 ms a frame, and the whole process peaks at 13 MB.**
Each of those frames reaches the whole day of 50 beds on all 12 dates, updates, and reports 16 renders.
test/season.sh measures it. With 366 dates it takes about 130 ms and 280 MB, so if the designer will
drag, let each date stand for some weeks.

A slow drag with tight reaches leaves a sample on every minute that it passes. Moving a shadow across
100 beds by a minute a frame, with an update after each render, takes 0.5 ms a frame at first. That rises
to 0.6 ms, or to 1.2 if it moves toward the morning. Afterwards a report and update on one bed take
0.013 ms, against 0.009 if the shadow got there in one move.

**The heap is limited to 85 KB for each bed on each date,** however long the drag, apart from the
requests in progress. That's 8.5 MB for each date of 100 beds, and the slow drag takes them from 1.5 MB
to 5. A bed's first reach on a date takes 12 KB of it, and the rest is room for a sample on every minute.
It's only given back when the bed or the date is removed.
