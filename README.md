# shade
shade is a library for a C++ program in which people design gardens. When a designer drags a tree, they
want to see at once how many hours of sun each planting bed gets, but it takes too long to render every
minute of the day. The library chooses which sun positions to render next, and turns the results into
totals that steadily improve.

Your program owns the geometry and the rendering threads. The library asks it for coarse times of day
first, and then narrows each change between sun and shade down to the minute. It counts each bed's
minutes as sunny, shaded or not yet resolved, and the beds that the designer can see go first.

## Run a first study
This program, hosts/cpp/example.cpp, studies one bed, moves a tree, and studies the bed again. Times are
whole minutes after sunrise. A *reach* is the span of minutes in which an edit may have changed the light
on a bed, and the library only drops the samples that are inside it.

```cpp
#include <cstdio>
#include "shade.hpp"

// Stands in for your renderer. The bed is shaded for two hours from `shade_start`.
static void study(shade::Director &director, int shade_start) {
  while (!director.is_settled()) {
    for (const shade::Request &request : director.update().requests) {
      bool is_shaded = shade_start <= request.minute && request.minute < shade_start + 120;
      std::vector lights(request.beds.size(), is_shaded ? shade::Light::shade : shade::Light::sun);
      director.report_render(request.id, lights);
    }
  }
}

int main() {
  shade::Director director({/*day_length=*/720, /*coarse_step=*/30, /*max_renders=*/4});
  director.add_bed(1, /*is_visible=*/true);
  study(director, 200);

  // A tree moves. The reaches cover where its shadow was, and where it is now.
  director.report_edit({/*bed=*/1, /*first=*/200, /*last=*/319});
  director.report_edit({/*bed=*/1, /*first=*/660, /*last=*/779});
  study(director, 660);
  std::printf("%d minutes of sun\n", int(director.totals(1).sunny));
}
```

Run these commands in the project's folder, to build the library and the program and then run it:

    stet release shade.stet --lib c -o out
    c++ -std=c++17 -O2 -Iout hosts/cpp/example.cpp out/libshade.a -pthread -o out/example
    out/example

It prints `660 minutes of sun`. A program of your own builds in the same way, with `-Ihosts/cpp` added so
that it finds shade.hpp.

For a fuller picture, build hosts/cpp/demo.cpp in the example's place. It drags a tree while four threads
render, and prints the hours of sun from March to October as they improve. Its designer.hpp shows how to
handle threads and cancellations.

## Use it in your program
Tell a `shade::Director` what has happened, and then call `update` to learn what to do about it.

| Call | What it does |
|-|-|
| `add_bed`, `remove_bed`, `set_visible` | These say which beds there are, and which the designer can see. |
| `select_bed`, `clear_selection` | These say which one bed goes first, if any. Removing that bed clears the selection. |
| `add_date`, `remove_date`, `set_days`, `show_date` | These say which dates there are (0 to 365), how many days each stands for (0 to 366), and which one is shown. The shown date can't be removed. |
| `report_edit_on`, `report_edit` | These report a reach, from minute `first` to `last` inclusive. |
| `report_render` | This takes one light for each of a request's beds, in the request's order. |
| `update` | This returns the renders that are `canceled`, the new `requests`, and the `totals` and `seasons` that changed. Requests and totals have a `date`. |
| `totals_on`, `totals`, `season` | These read a bed's totals on a date, or over the season. |
| `is_settled` | This reads whether every bed is fully resolved on every date. |

### What your program has to do
- Render each request from geometry that has every edit you reported before its `update`.
- Report every request that isn't canceled, in any order, and if a render fails, try it again. A report
  that's stale, canceled or repeated is ignored.
- Report each render to the Director that asked for it. Every Director numbers its requests from 1, so if
  you replace one, as you must for a new place, discard the old one's renders that are still to come.
- Never make a reach too narrow, though it may be too wide. **A reach only covers one date,** so report
  an edit on each date that it may affect.
- If a bed itself moves, report its whole day on every date. Don't remove and add a bed or a date on each
  frame. A new one counts as having waited longest, so it could take every render from the others.
- Call a Director from one thread, or guard it with a mutex, since it has no lock.

A mistaken call throws `shade::Refused`. Running out of memory ends the process.

### Choose a coarse step
The minutes between two samples that agree count as the same light, which has a price.
- **A spell of sun or shade that's shorter than `coarse_step` can be missed.** Whether it's found depends
  on the reaches that you reported and their order, so one garden can have different totals.
- **Short spells that repeat can make a total wrong by hours,** with nothing shown as unresolved. Under
  slats that shade minutes 5 to 24 of every half hour, a step of 30 only ever sees sun. It counts all 720
  minutes of a day as sunny, where the bed gets 240.

For exact totals, choose a step that's no longer than the shortest spell of sun or of shade on any bed
and date, leaving aside the day's first and last spells. Those slats let the sun through for 10 minutes
at a time, so a step of 10 is exact. A step of 1 always is.

### Study a season
Every Director starts with date 0, and a call that names no date means that one. For a season, add more
dates, and render each request with the sun of its `date`. A bed's season is the sum of each date's
totals times the days that the date stands for.

```cpp
director.set_days(/*date=*/0, /*days=*/30);
director.add_date(/*date=*/1, /*day_length=*/630, /*days=*/31);
director.show_date(1);  // Its work now goes first.
director.report_edit_on(/*date=*/1, {/*bed=*/1, /*first=*/150, /*last=*/400});
// Update and report renders as before, and then:
double average_hours = director.season(/*bed=*/1).sunny / 60.0 / (30 + 31);
```

A structured binding such as `auto [bed, totals]` leaves out `date` and `seasons`, so that older programs
still build. Read those two by name.

### Dragging and selecting
A drag doesn't hold up the rest of the garden. Every second request for the visible beds goes to the
minute that edits have left alone longest, so the beds and dates that the drag doesn't reach keep
improving.

When the designer clicks a bed, call `select_bed` to have its whole season resolved first. The renders in
progress go on, and the selected bed takes their places as they come free. Places that it has no use for
go to the other beds. A selected bed that's hidden still waits for the visible beds, so make it visible
if the designer is waiting for it.

If the designer moves a tree once beside the selected bed, that bed still gets every render that it can
use. But if they keep dragging a shadow over it, it can never be finished, and the rest of the garden
would stand still. So once a further edit reaches it while it's going ahead of beds that have waited
longer, it gives one render to whatever has waited longest. That happens at most once a frame, so the
other visible beds keep improving, though slowly. NOTES.md has the exact rule, and the full order of
requests.

## What's proved
The proofs are about the Stet library. They stop at its C interface, and take your reaches and your
lights on trust. They assume that each call is made in the copy of the library that made the Director.
- **No sample is stale.** After an edit, no minute in its reach counts as sun or shade on that date. A
  sample there can only come from a request made after the edit, and is the light that you reported for
  that bed. A sample only counts for its request's date, and never once that date was removed, even if
  its number is added again.
- **Other samples are kept.** One is only dropped if an edit reaches it, or its bed or date is removed.
  Selecting a bed or clearing the selection changes nothing else, and the selected bed is always one
  that's in the garden.
- **The totals add up, and are never out of date.** Every bed has totals on every date, which count the
  minutes of each kind at that moment and sum to the day's length. A season agrees with its dates, and
  sums to the season's length. An update lists every total and season that's new or has changed.
- **The totals are true,** if a bed's samples are right and none of its spells is shorter than the coarse
  step. Its real minutes of sun are then always between `sunny` and `sunny + unresolved`.
- **The totals only improve** while the garden and the dates are left alone, and a resolved minute keeps
  its light. An update always returns, and leaves a request in progress while any minute is unresolved.
  Reporting a render resolves its minute for every bed that's still waiting for it.
- **Only changes are refined.** A new bed or date needs samples at the coarse times and no others. An
  edit leaves just the coarse times and the middle to sample in its reach. A sample only adds a minute
  that's halfway to a neighboring sample of the other light.
- **Visible beds come first.** After an update, a visible bed only waits for a request if all
  `max_renders` are at work for visible beds. No more than that many are ever in progress.
- **The most urgent minute is next,** in the order that NOTES.md gives. A visible selected bed that's
  still waiting after an update shares each of that update's requests, unless it's being dragged over.
- **A drag can't take every render.** While a visible bed waits to have a minute requested, at least
  every second request is for a visible bed's minute that has been left alone as long or longer. A
  visible selected bed may take those turns too, but if it takes one and is then reached again, it can't
  take the next. Tracking a drag takes at most one number for each minute of each bed and date.
- **The right renders are canceled.** An update cancels each one that no bed can count, and never one
  that a visible bed is waiting for. A hidden bed only loses one if a visible bed was waiting for a
  request, and the update leaves no place free.
- **A refused call changes nothing.** A call is refused exactly when it has a value out of range, a
  duplicate or unknown bed or date, a backward reach, or the wrong number of lights for a request in
  progress, or would remove the shown date.
- **Every call checks which copy of the library made its Director.**
- **No index or sum goes out of range,** apart from counters that would need 2^63 steps.

## What's only tested
Examples and random sessions against a plain model (tests/sessions.tests) test these:
- The coarse times are the ones that NOTES.md gives. The proofs only show that they're at most a step apart.
- A whole study comes to an end, and a visible bed that a drag doesn't reach is fully resolved while the
  drag goes on. Only the progress of each step is proved.
- The selected bed starts and stops counting as dragged over when it should, a frame costs it no more
  than one request, and changing the selection during a drag doesn't starve the other beds.
- The visible beds' turns carry on across the times when none of them is waiting.
- An update lists its requests once each, in the order that they were chosen, and its totals a bed at a
  time. It lists nothing that's unchanged, and cancels nothing that wasn't in progress.
- No more of the hidden beds' renders give way than the visible beds need, and the newest does so first.
- `report_render` returns how many of its samples were counted.

Which reason a refusal gives is tested by examples alone.

Nothing in C++ is proved. The scripts in test/ check that shade.hpp passes on each call and refusal,
refuses a light that's neither sun nor shade, frees what the library returns, and never carries on with a
request lost for lack of memory. They also test threads, older programs, the check that tells two copies
of the library apart, gardens of up to 5,000 beds or 366 dates, the speed with many dates or after a drag,
and the heap's limit.

`stet prove` runs the proofs, and `stet test --scripts` runs the tests. The top of shade.stet is a guide
to the code.

## Programs from before there were dates
They still build, and get the same answers about as fast, apart from three known kinds that need a small
change.

| If a program | Write this |
|-|-|
| Derives a type from `Request`, `BedTotals` or `Update`, and unpacks one with `auto [id, minute, beds] = job` | `auto [id, minute, beds] = static_cast<shade::Request &>(job)`, or read the fields by name |
| Names the fields as it builds a `BedTotals`, as in `{.bed = 1, .totals = t}`, or leaves out the braces around each one in an array | `{1, t}` |
| Unpacks one of shade.h's `shade_Request`, `shade_BedTotals` or `shade_Update`, which have gained a field | One more name, such as `auto [bed, totals, date]` |

## Shared libraries and plug-ins
Each module that includes shade.hpp links libshade.a, and may use any visibility and optimization:

    c++ -std=c++17 -O2 -Iout -Ihosts/cpp program.cpp out/libshade.a -pthread -ldl -o program
    c++ -std=c++17 -O2 -Iout -Ihosts/cpp -fPIC -shared -fvisibility=hidden plug_in.cpp out/libshade.a \
      -pthread -o plug_in.so

A module can have Directors of its own, or be lent a `shade::Director &`. Every call runs in the copy
of the library that made the Director, so it gives the same answers from any module. Build all the
modules from the same shade.hpp and the same release, which nothing checks.

Two things can't work. In both, the first call ends the process with "this Director was made by
another module's copy of the library", however small the garden.
- **Calling a Director after the plug-in that made it was unloaded.** Make it in the program, or link
  the plug-in with `-Wl,-z,nodelete`. It can still be destroyed.
- **Lending a plain `shade_Director`** from shade.h to a module that has its own copy. Lend a
  `shade::Director`.

## Time and memory
These figures are for 100 beds and 24-hour days, with a step of 30 and 16 renders at a time.

A report and its update take 0.05 ms with one date, and up to 0.15 ms with all 366. They take about
0.7 ms for 1,000 beds on one date, and up to a third more after every bed has been edited. The first
update after a bed is added, removed, shown or hidden has to look at every date, which takes 2 to 4 ms
with 366.

With days of 900 minutes and one shadow on each bed, 52 dates settle in under a second, and all 366 in
6 s. A selected bed's 366 dates take about a second.

**A drag over half the beds on 12 dates takes about 4 ms a frame, and the whole process peaks at 13 MB,**
if each frame reaches their whole days and reports 16 renders. With 366 dates it takes about 130 ms and
280 MB, so if the designer will drag, let each date stand for some weeks.

A slow drag with tight reaches leaves a sample on every minute that it passes. With an update after each
render, its frames go from 0.5 ms to 0.6, or to 1.2 if it moves toward the morning. Afterwards a report
and update on one bed take 0.013 ms in place of 0.009.

**The heap is limited to 85 KB for each bed on each date,** however long the drag, apart from the
requests in progress. That's 8.5 MB for each date of 100 beds, and the slow drag takes them from 1.5 MB
to 5. A bed's first reach on a date takes 12 KB of it, and the rest is room for a sample on every minute.
It's only given back when the bed or the date is removed.
