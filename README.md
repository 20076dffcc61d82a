# Legs That Kept Growing

A game in a web page. You breed imaginary dogs by choosing when their legs, backs, ears and muzzles start and stop growing, and then find the household that suits each odd result. The aim is a dog for each of the town's twelve homes.

It's written in Stet, and drawn in HTML and SVG. Stet's pages are experimental, and this one has been tried only in Chromium.

    stet run --watch    # serves the page, and needs Node 22.15 or later
    stet test
    stet prove

## How to play

- **Kennel.** Press *Next month* and watch the puppies grow. Meals affect only the parts that are growing that month. Measuring updates your figures, and shows which genes a puppy got. A dog whose bed or ramp is the wrong size eats lightly, and can't visit or be paired.
- **Pairing.** Choose two grown, measured dogs, and pick the parent for up to three of the eight genes. Chance decides the rest. Twins arrive at once, if two of the eight beds are free. Close kin can't be paired, but dogs that have homes can, so no gene is ever lost.
- **Town.** Compare a dog with each household's list, and take it on a trial visit. Each month a newcomer arrives for one grown dog that nobody suits. Newcomers don't count toward the twelve, and leave when no dog in the kennel suits them.
- **Family record.** It has every dog, with its parents, its growth and its home.

The kennel is saved in the browser, and shared by its tabs. *Start a new kennel* asks first, and then erases everything, including the record. A save that can't be read, or that breaks one of the first three rules below, gives way to a new kennel, and the page says so.

## The rules that it keeps

These are proved, in site/src/rules:

- **A household accepts a dog only if its actual measurements pass every listed doorway, step and reach.** A placed dog is grown, and its real body passes its home's whole list. A grown, comfortable dog in the kennel that passes a waiting household's list is never refused.
- **Each growth gene comes from one of the two parents,** and a litter's parents are the two dogs that were paired. The four founders have no parents on record.
- **No bone shrinks with age.** At every age, each is at least as long as at any earlier one.
- **Dogs already placed stay in the family record.** Nothing that's done to a kennel removes a dog, or changes a placed one. The page starts a new kennel only after a yes, though that proof rests on Stet's experimental model of pages.
- A newcomer's home passes the dog that it was made for, and refitting a freshly measured dog makes it comfortable.

The proofs say nothing about a call that panics. These are only tested:

- That each part grows in the right months, by the amount that its meals give.
- That picked genes reach the puppies, that the others are a fair toss, and the limits on pairing.
- That the game can be finished, which a test does by playing it, and that a newcomer does turn up for an odd dog.
- All that the page shows: figures, growth charts, odds, the record, and whether a visit's animation agrees with its verdict. Most of the artwork has only been looked at.
- Saving, two tabs at once, and fitting a phone.

## The code

site/src/rules is the game, with no vars or views. art has the drawings, in centimetres, and screens has the views. game.stet holds the saved kennel, and every change goes through it.

The page uses Stet's look, icons, tabs, dialog, toasts, data_table and zoomable. It leaves out tree_view, since an item there has one parent and a dog has two. It leaves out range_slider, since a bed needs only one thumb, and tooltips, since each explanation is printed where a phone can show it.
