# Notes

## Open questions about the spec
None.

## Rules that must always hold
1. I never see sunlight from before my edit: a sample isn't counted after an edit whose reach
   touches that bed at that time, even if it was still being rendered.
2. An edit doesn't throw away samples that it couldn't have affected, even to save time.
3. On each date, a bed's sunny, shaded and unresolved minutes add up to the day's length.
4. The beds that I can see are refined before the hidden ones, and never wait behind work that only
   hidden beds need, on any date.
5. While I leave the garden and the dates alone, a bed's sunny and shaded minutes never go down, on a
   date or in its season, and in the end none is unresolved.
6. A call that's refused changes nothing.
7. If my renders keep being reported, a visible bed that my drag doesn't reach gets fully resolved,
   however long I go on dragging.
8. A long drag doesn't make the library ever slower or larger.
9. A sample only counts for the date that it was requested for, and never once that date was removed
   or an edit reached it there.
10. A bed's season always agrees with its dates, and adds up to the season's length.
11. Selecting a bed, or clearing the selection, never drops a sample or changes a total.
12. The selected bed, if there is one, is always a bed that's in the garden.
13. A selected bed that's hidden waits for the visible beds.
14. A drag over the selected bed gives up at most one request a frame.
15. A Director gives the same answers whichever module of my program calls it, or tells me at once that
    it can't be called from there.
16. Every total and season that I'm given agrees with the samples that count at that moment.

## Other rules
- A date has a number from 0 to 365, a day length of 0 to 1440 minutes, and the 0 to 366 days of the
  season that it stands for. A new Director has date 0, which has the settings' day length, stands for
  one day and is shown. Another place needs another Director.
- A call that names no date means date 0, so it's refused while there's no date 0. A design program
  that was written before there were dates gets the same answers about as fast. It still builds,
  unless it's one of the kinds that README.md lists with the change that each needs.
- Adding a date is refused if a value is out of range or its number is in use. Any other call is
  refused if its date is unknown, and so is removing the shown date.
- Showing a date or changing its days drops no sample and cancels nothing.
- Removing a date drops its samples, and the next update cancels its renders. A date that's added
  with the same number is a new one.
- Every bed is studied on every date, even one that stands for no days, and the Director is only
  settled when all are resolved. The dates share the coarse step, the render limit, the request numbers
  and each bed's visibility. Beds only share a render on the same date.
- A bed's season is each date's totals times its days, summed over the dates.
- An update lists a bed's totals on each date where they're new or changed, and separately each bed
  whose season is new or changed, for any reason. Changed means different from what was last listed.
  A removed bed or date isn't listed. The totals go a bed at a time, with its dates in the order that
  they were added, though a removal may change that order.
- The coarse times are each multiple of the coarse step, and the day's last minute.
- The usual order, among the visible beds and among the hidden ones, is:
  1. The shown date's coarse times, from morning to evening. After them, its widest unresolved gap,
     whichever bed it's on. Of two that are equally wide, the earlier goes first.
  2. The other dates' coarse times, lowest date number first, and from morning to evening.
  3. The other dates' widest gap. A tie goes to the lower date number, and then the earlier minute.
- A Director has one count of the requests that it chooses for visible beds, over its whole life, even
  those that are later canceled. The odd ones follow the usual order. The even ones go to the minute
  that has been left alone longest, of all that visible beds are waiting to have requested on any date,
  and the usual order breaks a tie. Requests that are chosen for hidden beds follow the usual order,
  and aren't counted.
- A minute is left alone from the last reach that covered it on that bed and date, even if the bed was
  hidden. One that no reach has covered since its bed and date were added has been left alone longest
  of all. The reaches between two updates count as made at the same moment.
- Adding a bed isn't a reach, and nor is adding a date, selecting a bed or clearing the selection.
- At most one bed is selected, and at first none is. Selecting another replaces it, and selecting an
  unknown bed is refused. Selecting the same bed, or clearing when none is selected, does nothing.
- Removing the selected bed clears the selection. Hiding it doesn't.
- The selected bed's minutes, on every date, go before those of the other beds that have its
  visibility. The order above, with its odd and even requests, holds among its own minutes and among
  the others'. Any bed that needs the same minute still shares the render.
- Selecting and clearing cancel nothing. The selected bed takes places as they come free, and those
  that it has no use for go to the other beds.
- An even request is contested if another visible bed waits for a minute that has been left alone
  longer than any that the visible selected bed waits for. The selected bed still takes it, unless it's
  being dragged over. Then the request goes to the minute that has been left alone longest.
- The first contested request gives the selection a lead, which lasts until an even request isn't
  contested, whichever beds are selected meanwhile. A bed is being dragged over if it has been reached
  since the lead began. Giving up a request begins the lead anew, so the reaches between two updates
  cost the selected bed at most one request, and those from before its lead cost it none.
- All the work for visible beds goes before a hidden bed's coarse times.
- A hidden bed shares a visible bed's render if it needs the same minute. If it loses its own render,
  it doesn't join a request that the same update has already made, which may cost a repeat.
- The minutes between two samples that agree count as that light. So a spell that's shorter than the
  coarse step can be missed, or be found and then lost under a later reach. If such spells repeat, a
  total can be wrong by hours with nothing unresolved.
- An edit also asks for the middle of its reach, so that a shadow between two coarse times is looked
  for. A later reach that covers that minute replaces it with its own middle.
- The minutes beside a reach are unresolved, as far as the nearest kept sample, until the reach has
  been sampled again.
- A reach is for one bed on one date, and the part that's outside that date's day is ignored. A reach
  that ends before it begins is refused, and so is one on an unknown bed.
- A render is canceled when none of its beds can still count it. If some can, it goes on, and the
  others get a new request for that minute.
- When all renders are taken and a visible bed is waiting, the newest render that only hidden beds
  need is canceled, and asked for again later.
- A canceled render's place is free at once.
- Each Director numbers its own requests, and never uses an id twice.
- A sample is sun or shade, and the design program decides which a half-lit bed is. It can report
  the parts of a large bed as beds of their own.
- A light that's neither sun nor shade is refused, even if its request is no longer in progress.
