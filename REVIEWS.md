# Reviews

## 2027-01-08, at a379ad6

**No bug was found.** All of this was tried on the built page, in Chromium.

- Three random games, each of about 175 months and 100 dogs, were compared with a separately written model. Puppies were often left unmeasured or uncomfortable, and had their meals changed. The page agreed on about 2,800 waits and forecasts, 830 Town screens, 570 sets of chances, 420 visits, 144 litters and their odds, 33 lists of suggestions, and every month's growth. Each puppy that finished growing did so inside every wait that it had shown.
- Saving: reloads, two tabs taking turns at *Next month* 50 ms apart, a dog placed from a second tab, going back to a page that had fallen behind, a browser that was killed 1.5 s after a placing, and a save that was cut short. No move was lost. The cut save was reported, and kept in storage.
- Names with markup, emoji, invisible characters and Japanese input, a double click on *Pair them*, dragging a slider by touch, and searching and sorting the record.
- The ticket's case 6, and a save of 106 dogs at 320, 568 and 700 px. No screen scrolled sideways, and at 1280 px each opened in under 0.4 s.

### For the owner to decide

Each of these is within the written rules, but could mislead or annoy a player.

1. **Should the forecast use what the wait already shows?** In a new kennel, pair Marigold and Spindle, with the legs' start and the muzzle's stop from Marigold. Pass eight months without measuring, and take a twin that's still growing. It says "Grown in March, year 2, in 4 months.", which only its legs could cause, and the news says that they kept growing. So they'll reach at least 44 cm. Yet the forecast gives them 19–56, and Captain Okafor's 48 cm door "might pass" for a dog that will be at least 70 cm tall. Measuring settles it.
2. **Should "Pip can visit in 1 month" mention a refit that's needed?** In a new kennel, press *Next month* eleven times. Town's buttons say that, and a month later they say "Pip needs a refit first". The date is right, and the ticket gives these words.
3. **Should names that look the same count as the same?** Call Pip "Sir Rex", and Button "Sir  Rex" with two spaces. There's no message, and the yard shows two dogs called "Sir Rex". A pasted zero-width space also gets past the rule, and is accepted as a whole name.
4. **Should Enter end a renaming?** Type "Rex" over Pip's name, and press Enter. Then empty the field and leave it. The dog goes back to Pip, and not to Rex.
5. **Should a visit fit a small phone that's held sideways?** At 568 × 320 it opens scrolled down to *Skip*, so a dog of 98 cm is seen only from the legs down until the player scrolls up. At 844 × 390 nearly all of the picture shows.
