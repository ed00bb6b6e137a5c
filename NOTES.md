# Notes

## Open questions about the spec
- **Does a hidden bed's coarse time come before a visible bed's refinement?** We say no. All the
  work for visible beds comes first, and coarse times come first within each of the two groups.
- **May a hidden bed share a visible bed's render?** We say yes, if it needs that same minute,
  because it would otherwise cost a second render of the same sun position. But if it loses its own
  render, it doesn't join a request that the same update has already made. With 16 threads, adding a
  visible bed can thus repeat 8 renders. Displacing the render of the same minute, and not the newest,
  would save those, but would cancel renders that are further along.
- **What about the minutes between two samples that agree?** The spec only refines where a bed
  changed, so we count those minutes as the same light. A spell of sun or shade that's shorter than
  the coarse step can therefore be missed, with nothing left unresolved to show it. Under slats,
  that can add up to hours. A step of 1 samples every minute.
- **Should a short shadow survive a later reach over it?** We say no, since a reach only asks for its
  coarse times and its own middle. With a step of 60, a shadow from 65 to 115 is found by that reach,
  and lost again after one from 50 to 400. It's never found if a reach from 85 to 400 comes before its
  render. We could keep the minutes that were still due, or also repeat every old sample. In the demo's
  garden, 38 renders then become 120 or 721 after a drag of 30 frames, and the totals that are wrong
  (by up to 23 minutes) go from 1.7% to 0.9% or none.
- **Should the minutes just outside a reach keep their light?** We say no. They're unresolved as far as
  the nearest kept sample, until the reach has been sampled again. With a step of 60, a reach of one
  minute can unresolve 119. Keeping them would steady the totals, but would treat a guess as a sample.
- **Should visible beds take turns during a drag?** We say no. If each frame's reach has at least as
  many coarse times as get rendered in a frame, the earliest are rendered again and again. An unfinished
  bed that the drag doesn't touch may then not improve until it ends. Taking turns would slow the beds
  that the designer is changing.
- **Should request ids be unique across Directors?** We say no. If the date changes, and a late render
  is reported to the new Director, it can be counted for another request. A setting for the first id
  would prevent that.
- **What is a bed that's half in the sun?** A sample is sun or shade, and the design program decides
  which. It can report the parts of a large bed as beds of their own.

## Rules that must always hold
1. I never see sunlight from before my edit: a sample isn't counted after an edit whose reach
   touches that bed at that time, even if it was still being rendered.
2. An edit doesn't throw away samples that it couldn't have affected.
3. Each bed's sunny, shaded and unresolved minutes add up to the day's length.
4. The beds that I can see are refined before the hidden ones.
5. While I leave the garden alone, a bed's sunny and shaded minutes never go down, and in the end
   none is unresolved.
6. A call that's refused changes nothing.

## Other rules
- A Director studies one day, of 0 to 1440 minutes. Another date or place needs another Director.
- The coarse times are each multiple of the coarse step, and the day's last minute. They're asked for
  from morning to evening. After them, the widest unresolved gap is refined first, whichever bed
  it's on. Of two that are equally wide, the earlier goes first.
- An edit also asks for the middle of its reach, so that a shadow between two coarse times is looked
  for. A later reach that covers that minute replaces it with its own middle.
- The part of a reach that's outside the day is ignored. A reach that ends before it begins is
  refused, and so is one on an unknown bed.
- A render is canceled when none of its beds can still count it. If some can, it goes on, and the
  others get a new request for that minute.
- When all renders are taken and a visible bed is waiting, the newest render that only hidden beds
  need is canceled, and asked for again later.
- A canceled render's place is free at once. A Director never uses a request id twice.
- A light that's neither sun nor shade is refused, even if its request is no longer in progress.
