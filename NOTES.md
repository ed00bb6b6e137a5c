# Notes

## Open questions about the spec
- **Does a hidden bed's coarse time come before a visible bed's refinement?** We say no. All the
  work for visible beds comes first, and coarse times come first within each of the two groups.
- **May a hidden bed share a visible bed's render?** We say yes, if it needs that same minute,
  because it would otherwise cost a second render of the same sun position.
- **What about the minutes between two samples that agree?** The spec only refines where a bed
  changed, so we count those minutes as the same light. A spell of sun or shade that's shorter than
  the coarse step can therefore be missed. A step of 1 samples every minute.
- **What is a bed that's half in the sun?** A sample is sun or shade, and the design program decides
  which. It can report the parts of a large bed as beds of their own.

## Rules that must always hold
1. I never see sunlight from before my edit: a sample isn't counted after an edit whose reach
   touches that bed at that time, even if it was still being rendered.
2. An edit doesn't throw away samples that it couldn't have affected.
3. Each bed's sunny, shaded and unresolved minutes add up to the day's length.
4. The beds that I can see are refined before the hidden ones.
5. While I leave the garden alone, a bed's sunny and shaded minutes never go down, and in the end
   none is unresolved.
6. A call that's refused changes nothing.

## Other rules
- A Director studies one day, of 0 to 1440 minutes. Another date or place needs another Director.
- The coarse times are each multiple of the coarse step, and the day's last minute. They're asked for
  from morning to evening. After them, the widest unresolved gap is refined first, whichever bed
  it's on. Of two that are equally wide, the earlier goes first.
- An edit also asks for the middle of its reach, so that a shadow between two coarse times is looked
  for. A later reach that covers that minute replaces it with its own middle.
- Minutes just outside a reach are unresolved too, as far as the nearest kept sample, until the reach
  has been sampled again.
- A short spell that had been found can be missed again after a wider reach covers it.
- The part of a reach that's outside the day is ignored. A reach that ends before it begins is
  refused, and so is one on an unknown bed.
- A render is canceled when none of its beds can still count it. If some can, it goes on, and the
  others get a new request for that minute.
- When all renders are taken and a visible bed is waiting, the newest render that only hidden beds
  need is canceled, and asked for again later. Its beds don't join a request that the same update
  has already made, so that minute may be rendered once more for them.
- A canceled render's place is free at once. Request ids are never used twice.
