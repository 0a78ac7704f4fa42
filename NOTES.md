# Notes

## Open questions
SPEC.md is a brief, so these were decided here. The owner may want them otherwise.

1. **What does the site look like?** The spec names no publishing system. The program reads HTML
   pages from one site, and a catalog file says which revision each translation was made from and
   where the site keeps revisions. A page embeds a notice with a `data-include` attribute.
2. **Which revision of a notice did the translator see?** An old revision of a page doesn't say, and
   assuming today's would hide every change to it. So the catalog lists it, and a translation is
   unverified if it doesn't.
3. **Is it a move or a changed number when two amounts trade places?** "You get £20" under *Single*
   and "You get £30" under *Couples* may swap. Both paragraphs only moved, yet single readers now
   get the wrong amount. The number wins: if the same wording stays under the same heading with
   other figures or links, it's marked. Under one heading, a new order is only a move. Likewise, a
   piece of a split paragraph may move, unless the same wording with other figures takes its place.
   Any other swap counts as a move, so **the translation is called up to date**. That's so if:
   - the figures are in the headings, or the two paragraphs are worded differently
   - "Single" and "Couples" aren't headings, but bold or plain paragraphs, the first rows of two
     tables, or lead-ins that are each followed by another, such as "You get:".

   If both headings are wholly reworded too, only they are listed. The alternative is to mark any
   paragraph with a figure that moves, which SPEC.md forbids.
4. **How do we know that the site sent the revision we asked for?** A site that ignored the request
   and sent today's page would make every translation look up to date. So a revision has to name
   itself in `<meta name="revision">`, and no other revision, or it counts as unavailable. So does
   one that's redirected, other than to its own page or by a final slash, since a withdrawn page
   can't be told from a renamed one. Put a renamed page's new path in the catalog. But if a site
   answers both with one error page, with status 200 and that revision's name, **it's called up to
   date**. Telling them apart would take a digest of the source's text in the catalog.
5. **Does the server paste today's notices into old revisions?** If it does so without
   `data-include`, both versions have the new text, and **a change to the notice is missed**. The
   site has to keep either that attribute or the notice as it was.
6. **Does anything count besides text and links?** These changes **aren't listed**: text being
   hidden or shown (by `hidden` or a style), a picture's file, where a form is sent, an `<input>`'s
   label, a tooltip, and anything that a script or a `<template>` draws. Counting them would also
   list changes that need no translator.
7. **Should a new claimant with an old amount rank as an amount?** If "Carer £2" goes while
   "Couple £2" comes, that's listed as wording, since it can't be told from a rewording.

## Rules that must always hold
1. I'm never asked to retranslate a paragraph that only moved.
2. If a number changed, its passage is on my list.
3. A change to a shared notice is on the list for every page that includes it.
4. A translation whose source revision can't be had is marked unverified, and never up to date.
5. Changed amounts come first, then deadlines, other numbers, links and wording, and ranking loses
   nothing.
6. Skipping unchanged pages never hides a change: a saved copy is used only when the site has just
   said that it has the same etag or, without one, the very same date.
7. Each translation is in its language's list once, with all of its changes. Exit code 0 means that
   all were compared, and none had a change.

## Other rules
- Only the text in `<main>` is compared, with any notices outside it. A page with no `<main>` is
  compared whole. A picture's `alt` counts as text. The page's title, the values in form fields and
  a list's automatic numbers don't.
- A heading, a list item and a table row are each a paragraph, even a row that lays out a whole page.
- A term, a caption, a summary or a legend is a heading for all that it labels. A lead-in that ends
  in a colon is one until the next lead-in or heading, or the end of its list.
- Links and notices are resolved as a browser would, from the page's `<base>` if it has one. A
  revision's are resolved as if it were at the page's own address.
- Spacing and formatting aren't changes, except for struck-out and raised text. Striking text out
  is ranked as wording. A soft hyphen counts as text.
- Splitting or merging paragraphs isn't a change. Reordering the sentences of one paragraph is, and
  so is a break that cuts a figure in two, or the loss of one that kept two figures apart.
- New and removed paragraphs are on the list, ranked by the figures and links that they hold.
- Digits are recognized in any script, but words such as "two", "April" and "pounds" only in English.
  In another language such a change is still listed, and may be ranked lower. So may one to a unit
  such as miles, or to the start of a range such as "5 to 10 days".
- Work of one kind is in the order of the catalog and then of the page, with removals last.
- A translation is also unverified if today's original or any notice can't be had, if a notice
  includes itself, is more than 10 deep or is on another site, or if a page has no text, isn't
  UTF-8, may have been cut short or is over the HTTP client's 16 MiB.
- The translated page itself is never fetched. The catalog is trusted on what it was made from.
- Only SITE is called, six requests at a time. A request has three tries of 30 s each, and follows
  redirects within the site.
- If a page has no etag and its 304 has no date, a HEAD request asks for the date.
- If a page can't be saved in the cache, the run says so and goes on.
