# Notes

## Open questions about the spec
None.

## Rules that must always hold
1. I never see sunlight from before my edit, or from another date. A sample only counts for the date
   that it was requested for, and never once that date was removed or an edit reached that bed at that
   time, even if it was still being rendered.
2. An edit doesn't throw away samples that it couldn't have affected, even to save time. Selecting a bed
   or clearing the selection never drops a sample or changes a total.
3. Every total that I'm given agrees with the samples that count at that moment, and every season agrees
   with its dates. Sunny, shaded and unresolved minutes add up to the length of the day, or of the season.
4. The beds that I can see are refined before the hidden ones, even a selected one, and never wait behind
   work that only hidden beds need, on any date.
5. While I leave the garden and the dates alone, a bed's sunny and shaded minutes never go down, on a
   date or in its season, and in the end none is unresolved.
6. A call that's refused changes nothing.
7. If my renders keep being reported, a visible bed that my drag doesn't reach gets fully resolved,
   however long I go on dragging. That costs the selected bed at most one request a frame.
8. A long drag doesn't make the library ever slower or larger.
9. The selected bed, if there is one, is always a bed that's in the garden.
10. A Director gives the same answers whichever module of my program calls it, or tells me at once that
    it can't be called from there.

## Other rules

### Dates
- A date's day is 0 to 1440 minutes long. A new Director's date 0 has the settings' day length, stands
  for one day and is shown. While there's no date 0, a call that names no date is refused.
- Every bed is studied on every date, even one that stands for no days.
- The dates share the coarse step, the render limit, the request numbers and each bed's visibility.
- Showing a date or changing its days cancels nothing.

### Samples and reaches
- A sample is sun or shade, and the design program decides which a half-lit bed is. It can report the
  parts of a large bed as beds of their own.
- A light that's neither sun nor shade is refused even if its request is no longer in progress.
- The coarse times are each multiple of the coarse step, and the day's last minute.
- The part of a reach that's outside its date's day is ignored.
- The minutes beside a reach are unresolved, as far as the nearest kept sample, until the reach has been
  sampled again.
- A later reach that covers the middle of an earlier one replaces it with its own middle. So a short
  spell that was found can be lost again.

### The order of requests
- The usual order, among the visible beds and among the hidden ones, is:
  1. The shown date's coarse times, from morning to evening. After them, its widest unresolved gap,
     whichever bed it's on. Of two that are equally wide, the earlier goes first.
  2. The other dates' coarse times, lowest date number first, and from morning to evening.
  3. The other dates' widest gap. A tie goes to the lower date number, and then the earlier minute.
- The requests for visible beds take turns. A Director counts them over its whole life, even those that
  are later canceled. The odd ones follow the usual order. Each even one is *the oldest minute's turn*:
  it goes to the minute that has been left alone longest, of all that visible beds are waiting to have
  requested on any date, and the usual order breaks a tie. Requests that are chosen for hidden beds
  follow the usual order, and aren't counted.
- A minute is left alone from the last reach that covered it on that bed and date, even if the bed was
  hidden. One that no reach has covered since its bed and date were added has been left alone longest of
  all. The reaches between two updates count as made at the same moment. Nothing but a reported reach
  counts as one.

### The selection
- At first no bed is selected. Selecting another replaces the selected one, and hiding it leaves it
  selected. Selecting it again, or clearing when none is selected, does nothing.
- The selected bed's minutes, on every date, go before those of the other beds that have its visibility.
  The order above, with its turns, holds among its own minutes and among the others'.
- So a visible selected bed may take the oldest minute's turn away from another visible bed's older
  minute. The selection then has *a lead*. The selected bed is *being dragged over* if a reach has touched
  it since the lead began. Each time that it's the oldest minute's turn, this happens:

  | Is another visible bed waiting for an older minute than the selected bed is? | The request goes to | The lead |
  |-|-|-|
  | No, or there's no visible selected bed that's waiting | The oldest minute, which is the selected bed's in a tie | Ends |
  | Yes, and the selected bed isn't being dragged over | The selected bed | Begins, or goes on |
  | Yes, and it's being dragged over | The oldest minute | Begins again, so the reaches so far no longer count |

  Nothing else changes the lead. If another bed is selected meanwhile, it takes the lead over.

### Renders and updates
- Every bed that needs a request's minute on its date shares the render, whether it's visible, hidden or
  selected. But a hidden bed that loses its own render doesn't join a request that the same update has
  already made, which may cost a repeat.
- If only some of a render's beds can still count it, it goes on, and the others get a new request for
  that minute.
- A render that gives way to a visible bed is asked for again later. A canceled render's place is free
  at once.
- A Director never uses a request's id twice.
- A total or a season has changed if it differs from the last one that an update listed, for any reason.
  A removed bed or date isn't listed. A bed's dates are listed in the order that they were added, though
  a removal may change that order.
