# Reviews

## 2027-01-08, at a379ad6

**No bug was found.** All of this was tried on the built page, in Chromium.

- Three random games, each of about 175 months and 100 dogs, were compared with a separately written model. Puppies were often left unmeasured or uncomfortable, and had their meals changed. The page agreed on about 2,800 waits and forecasts, 830 Town screens, 570 sets of chances, 420 visits, 144 litters and their odds, 33 lists of suggestions, and every month's growth. Each puppy that finished growing did so inside every wait that it had shown.
- Saving: reloads, two tabs taking turns at *Next month* 50 ms apart, a dog placed from a second tab, going back to a page that had fallen behind, a browser that was killed 1.5 s after a placing, and a save that was cut short. No move was lost. The cut save was reported, and kept in storage.
- Names with markup, emoji, invisible characters and Japanese input, a double click on *Pair them*, dragging a slider by touch, and searching and sorting the record.
- The ticket's case 6, and a save of 106 dogs at 320, 568 and 700 px. No screen scrolled sideways, and at 1280 px each opened in under 0.4 s.

### For the owner to decide

Each of these is within the written rules, but could mislead or annoy a player.

1. **Should the forecast use what the wait already shows?** In a new kennel, pair Marigold and Spindle, with the legs' start and the muzzle's stop from Marigold. Pass eight months without measuring, and take a twin that's still growing. It says "Grown in March, year 2, in 4 months.", which only its legs could cause, and the news says that they kept growing. So they'll reach at least 44 cm. Yet the forecast gives them 19–56, and Captain Okafor's 48 cm door "might pass" for a dog that will be at least 70 cm tall. Measuring settles it.
2. **Should "Pip can visit in 1 month" mention a refit that's needed?** In a new kennel, press *Next month* eleven times. Town's buttons say that, and a month later they say "Pip needs a refit first". The date is right, and the ticket gives these words.
3. **Should names that look the same count as the same?** Call Pip "Sir Rex", and Button "Sir  Rex" with two spaces. There's no message, and the yard shows two dogs called "Sir Rex". A pasted zero-width space also gets past the rule, and is accepted as a whole name.
4. **Should Enter end a renaming?** Type "Rex" over Pip's name, and press Enter. Then empty the field and leave it. The dog goes back to Pip, and not to Rex.
5. **Should a visit fit a small phone that's held sideways?** At 568 × 320 it opens scrolled down to *Skip*, so a dog of 98 cm is seen only from the legs down until the player scrolls up. At 844 × 390 nearly all of the picture shows.

## 2027-01-08, at 1dca22a

**Two small bugs were found, both in what's drawn.** No wrong figure, lost move or panic was seen. This review looked where the last one didn't, on the built page in Chromium.

- Two games were played to all twelve homes, from the suggested pairs: one by mouse at 1280 px (52 dogs), and one by emulated touch at 360 px (40 dogs). For each of the 40 litters, the best picks gave the odds that the suggestion had promised. Breeding goes on after the ending.
- Storage that's blocked, that's full and then freed, that has no IndexedDB, or that's on plain HTTP. Each failed save was reported. Also a first-version save, a save that was cut short twice, a browser that was killed 1 s after a fresh start, and clearing the site's data with a tab open on each screen.
- All eleven kinds of hurdle, for the largest and smallest dogs and two lopsided ones, with reduced motion.
- Visiting, placing and pairing by keyboard alone. Double clicks that open or close a dialog, at nine window sizes. Names with quotes, backslashes and control characters, after a reload.
- A made-up save of 300 dogs. Suggesting took 2 s, and every other press that was timed took under 1 s.

### Bugs

1. **A short dog is said to reach a bowl that's shown out of its reach.**
   - *Input:* Raise Button on regular meals, with *Measure and refit everyone* each month, and keep Button in the kennel. Suit seven residents and pass a month, so that The Great Zofia arrives. Take Button to visit her, and watch the third scene.
   - *Right answer:* The picture, the caption and the tick agree. SPEC.md has the visit show how the dog fits, and README.md says that "a visit's animation agrees with its verdict". Button passes the listed "Nose lowered at most 60 cm", so should be seen getting to the food.
   - *What it did:* The bowl is on a stand, at 60 cm. Button stands below it with nose straight up, at 42 cm, and never gets to it. There's a heart, a tick, and "Button gets all the way down to dinner. 60 cm to spare." Zofia still turns Button down, for the other two items. Newcomers list high bowls too: one game had them at 56, 67 and 69 cm.
2. **Long names are printed over each other on Town's street.**
   - *Input:* In a new kennel, call Bolster "Sir Waggington", Pip "Lady Marmalade" and Button "Captain Wobble". Pass twelve months, with *Measure and refit everyone* after each. Place them with Captain Okafor, Mr Longfellow and Miss Pym, in that order.
   - *Right answer:* Each name stays clear of its neighbours, as in the yard. The name field allows all three.
   - *What it did:* The names overlap by 13 and 25 px in a window 320 or 390 px wide, and by 4 and 16 px at 1280 and 1920. The letters where they meet can't be read, and on a phone the third also runs into "Benny Crumb". A placed dog can't be renamed, so it stays that way for the rest of the game.

### For the owner to decide

1. **Should the growth chart show in a high-contrast theme?** With forced colours emulated, as Windows' contrast themes set them, the chart on a dog's card has no squares and no mark for this month. The bars on Pairing go too, except on the two chosen dogs' tiles. The card doesn't print the schedule anywhere else, so such a player can't see when to change a puppy's meals.
2. **Should Town show whose figures it's giving, on a phone?** At 390 px, choose a grown Button in the yard, and open Town. The row of dogs starts at Marigold, with Button out of sight. The lists give Button's figures and ticks, but neither they nor the visit buttons name the dog.
3. **Should a player be able to keep a copy of a kennel?** README.md names this gap. The two finished games took 67 and 83 months, and clearing the site's data loses all of that. After a damaged save, the warning goes at the first move, and nothing on the page then says that the old kennel is still in storage.
