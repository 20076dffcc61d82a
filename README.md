# Legs That Kept Growing

A game in a web page. You breed imaginary dogs by choosing when their legs, backs, ears and muzzles start and stop growing, and then find the household that suits each odd result. The aim is a dog for each of the town's twelve homes.

It's written in Stet, and drawn in HTML and SVG. Stet's pages are experimental, and this one has been tried only in Chromium.

    stet run --watch    # serves the page, and needs Node 22.15 or later
    stet test --scripts
    stet prove

## How to play

- **Kennel.** Press *Next month* and watch the puppies grow. Meals affect only the parts that are growing that month. Measuring updates your figures, and shows which genes a puppy got. A dog whose bed or ramp is the wrong size eats lightly, and can't visit or be paired. *Measure and refit everyone* measures every dog, refits only the uncomfortable ones, and keeps their meals. The advice names a match: a dog with the resident that it's meant for, or else any resident, or else a newcomer. Ties go to the earlier dog, and then the earlier arrival.
- **Forecast.** A growing puppy's card gives the least and greatest grown length of each bone, if it's kept comfortable on the meals now served, and warns if it's uncomfortable. It goes by the tape and the growth chart alone: each month since the last measurement may have been any meal, and each open gene may be either parent's. It doesn't use what the wait or the news shows of an unmeasured puppy. A puppy that's meant for somebody, and measured this month, also shows its chance of suiting them on each diet.
- **The wait.** The forecast also gives the first month in which the puppy counts as grown, counted from this one: "Grown in March, year 2, in 7 months." Meals, beds and ramps make no difference. The wait is under its name in the yard and in Town, unless it needs a refit, and on Town's disabled visit buttons, where "can visit in" doesn't mention a refit that will be needed. While an open gene could change the date, the real one would give that gene away, so they all give the earliest and the latest: "Grown between August, year 1 and March, year 2, in 5–12 months." Measuring narrows that, and so does a month at which the puppy could have stopped and didn't. A label that's wider than its dog pushes the neighbours apart, so a crowded yard may scroll even in a wide window.
- **Meant for.** Any dog in the kennel can be meant for a waiting resident, which leaves its meals alone. That's saved, and shows on both their cards. It reserves nothing, and ends when the dog gets a home or the resident gets a dog. A move for a resident who has stopped waiting is refused.
- **Names.** A dog can be renamed until it has a home. It can't take a name that another dog in the record has, whatever the capitals or the spaces at the ends. A doubled space or an invisible character makes a different name. While the field is blank or holds such a name, the dog has the one from before the edit, unless another tab has given that away meanwhile, when it keeps the last free one that was typed. Enter needn't end the edit, but leaving the field does. Two dogs that share a name in an older save may keep it, with no message, and change its capitals. A new name for one of those is saved when you press Enter or leave the field or the page, and for other dogs at each key.
- **Pairing.** Choose two grown, measured dogs, and pick the parent for up to three of the eight genes. Chance decides the rest. Twins arrive at once, if two of the eight beds are free. Close kin can't be paired, but dogs that have homes can, so no gene is ever lost.
- **Breed for.** Choose a waiting resident on Pairing, or from their card in Town, to see the pair's chance at each item on their list. The twins are meant for them, and start on the diet that the odds name, or regular at 0%. Up to three pairs are suggested, whether or not beds are free, by the best odds that three picks can give. If none has a chance, they're the nearest, by the fewest centimetres that a puppy would miss by over the whole list. Ties go by the record's order. Choosing one clears the picks. Like the picks, the resident belongs to one tab and isn't saved. It returns to nobody when they get a dog, or a new kennel starts.
- **Town.** Compare a dog with each household's list, and take it on a trial visit. The row of dogs scrolls to the chosen one when Town opens, and whenever the choice or the row changes, without moving the page. Each visit button names the dog. A growing puppy shows its forecast for each item, with "will pass", "might pass" or "will fail". An item that two bones decide can have a narrower range than theirs suggest, since parts that grow in the same month share a meal. On the street, a placed dog's name is whole under its own house, at 11 px or more, on as many lines as it needs. Each month a newcomer arrives for one grown dog that nobody suits. Newcomers don't count toward the twelve, and leave when no dog in the kennel suits them.
- **A visit.** Its picture, caption and tick agree, however much a dog has to spare. A dog that passes a bowl gets its nose to the food: down to it, straight ahead, or by a ramp if the food is above its nose, and the caption says which. A tall dog is patted on the head, and rings the bell from higher up the rope. In any window of at least 568 × 320 or 320 × 568, the whole picture, the caption and the buttons are in view together, and only the list scrolls. Toasts from earlier moves are hidden meanwhile.
- **Family record.** It has every dog, with its parents, its growth and its home. In the tree, a line touches only the parent and the puppy that it joins. Lines may cross, but run together only from one parent or to one litter. Choosing a dog marks the lines to its parents and its puppies. The tree opens on the chosen dog, with names of at least 11 px, and does so again if its frame or its own size changes. Drag it or use the arrow keys, and zoom out to see everyone. It moves to any dog that's chosen or tabbed to.

In a high-contrast theme, light or dark, a month on any chart or bar is solid if the part grows, striped if it might and hollow if it doesn't, and this month has a ring. A chosen dog's tile has a thick edge.

The kennel is saved in the browser, where it's shared by the tabs and outlasts a crash. *Start a new kennel* asks first, and then erases the kennel and its record, and ends any visit or half-made pairing in every tab. A save that can't be read, or that fails the checks below, gives way to an older one if there is one, or else to a new kennel, and the page says so.

## Limits

- **A kennel has no backup.** It's only in the browser, and can't be downloaded or restored, so clearing the site's data loses it. A save that can't be read is kept in storage, but the page has no way to get it back.
- **Saves that are edited by hand get only the checks below.** One with a dog taken off the end of the record is read. So is one that's set to month 2^56, where *Next month* then panics. Play can't lead to either.
- **A very wide name overhangs its card in the family tree.** Fourteen Ws do, and can still be read.
- **Two kennels have no stamp:** a browser's first, and the one that follows a cleared save. So a move that was meant for one of those can be made in the other.

## The rules that it keeps

### Proved

These are proved in site/src/rules, and the tree's in art/pedigree.stet. The first four are the spec's.

- **A household accepts a dog only if its actual measurements pass every listed doorway, step and reach.** A placed dog is grown, and its real body passes its home's whole list. A resident's list is always their row of the table in residents.stet, and a newcomer's is a doorway, a step and a reach. A grown, comfortable dog in the kennel that passes a waiting household's list is never refused.
- **Each growth gene comes from one of the two parents,** and a litter's parents are the two dogs that were paired. Both twins get each picked gene from the parent that it was picked from. Only the four founders have no parents on record.
- **No bone shrinks with age.** At every age, each is at least as long as at any earlier one, and no month of a dog's history is ever rewritten.
- **Dogs already placed stay in the family record.** No move removes a dog, or changes a placed one.
- **The tree's layout has a card for every dog, joined to both its parents and no others.** No cards overlap, and each line keeps a gap from every card but the two that it joins. Two lines run together only from one parent or to one litter. Drawing that layout, with its rounded corners and its marked lines, is only tested.
- **No renaming, birth or other move gives a dog a name that another has.** A dog in the kennel always gets the name that's typed, trimmed, if that's free or its own, and isn't blank. Capitals and spaces at the ends make no difference, but a doubled space or an invisible character does, so two names can still look alike. That the field remembers the old name, and that a second tab's edit is tried on the newest save, is only tested.
- **A household gets one dog.** It stops waiting once it has it, and never comes back. A resident doesn't leave before then.
- **A month gives each puppy exactly one month's growth,** in the parts that are due at its own age. It grows by the meal that's served if its bed and ramp fit its real body, and by a light one otherwise. A grown dog doesn't change.
- **Two dogs can be paired just when** both are grown, each either has a home or is measured and comfortable, no more than three genes are picked, two of the eight beds are free, any resident that they're bred for is waiting, and they aren't close kin. That means the same dog, a parent and its puppy, or two that share even one parent.
- **Caring for a dog, renaming it or placing it changes neither its body nor any other dog.** The one exception is that when a resident gets a dog, no other stays meant for them. Pairing changes no dog that's already there, and a move that's refused changes nothing.
- **Refitting a freshly measured dog makes it comfortable.** *Measure and refit everyone* leaves every dog in the kennel measured, comfortable and on the same meals, and doesn't touch a comfortable dog's bed or ramp.
- **A forecast is never wrong.** A puppy that's kept comfortable on the same meals until it's grown ends inside the range for each bone and each listed item, and every "will pass" and "will fail" comes true. That the ranges and "might pass" are as exact as the tape and chart allow is only tested.
- **A wait always comes true.** However a growing puppy is kept, it isn't grown before the earliest month of its wait, and is grown from the latest on. The wait gives a single date if the growth chart allows only one. That a range is no wider than it need be, and turning the wait into dates and labels, is only tested. A grown dog still has to be comfortable to visit.
- **Forecast figures, waits and chances reveal nothing beyond the tape, the growth chart and that the puppy is still growing.** They're the same for any two growing puppies of one age, on the same meals, with the same last measurement and chart. That the chart itself keeps a gene open until a measurement shows it, and that the screens show just those figures, is only tested.
- **Only a dog in the kennel is ever meant for anybody, and only for a waiting resident.** That holds of every kennel that any tab can save. Any such dog can be meant for any such resident, or for nobody, which leaves its meals alone. Months and other chores don't change it.
- **Twins are meant for whoever they were bred for,** and start on the diet that the odds name, or on regular meals if that's nobody. Which diet the odds name is only tested.
- **At most three pairs are suggested, and each could be paired if beds were free.** That any are found, and that they're the best or the nearest, with the right figures, is only tested.
- **After each month,** a resident is waiting unless all twelve have their dogs, and every waiting newcomer would accept a grown dog that's in the kennel. No household that would accept one has left town. A grown dog is left with nobody to accept it only if that month's newcomer came for another dog.
- **A tab that still shows the old kennel can't make a move in a new one,** as long as the two have different stamps. A stamp is a random number that tells kennels apart. That each fresh start gets one, and that a move carries the stamp of the kennel on screen, is only tested.

*Start a new kennel* acts only after a yes, and the only other code that writes the save is `play` in game.stet. Those two claims are in app.stet, and rest on Stet's experimental model of pages.

### Where the proofs stop

- They say nothing about a call that panics.
- They take the game's tables as given: what each meal adds, a newborn's size, the founders' genes, and what each resident lists. They also share with the code the lookups that find a part's bone and its genes.
- They end at the kennel's methods. That `play` in game.stet does nothing else to the save, that each move reaches its own method, and that a screen passes on the dog, the picks and the household that you chose, is only tested.

### Checked when a save is read

A save is tested against the claims on Kennel, Dog and Household, and set aside if it breaks one. So it's refused if it has no dogs, a gene from neither parent, growth that doesn't follow from a dog's genes and age, a list that isn't the household's, a dog that doesn't fit its home, a household with two dogs, a litter from close kin, a ninth dog in the kennel, or a dog that's meant for somebody though it has a home or they aren't waiting. A save that's been edited by hand and still keeps those rules is read, even if a dog has been taken out of it.

This makes the tables of meals and residents part of the saved format. Changing one would turn old saves away, so `stet check` stops it until there's an upgrade (`stet doc HOW.migrate`).

### Only tested

- That genes which aren't picked are a fair toss for each twin, and that the odds on the pairing screen match real litters.
- A pair's "up to" or "misses by" figure, a forecast's or a wait's exact ends, and a puppy's chances. Slow models try every set of picks, every toss and every unmeasured meal. The order of the suggestions is tested on random games, and the advice on examples.
- That suggesting takes under a second with 50 dogs, which test/suggesting_speed.mjs times in Chromium. For a family that's built to be slow, it took about 0.13 s, and 0.4 s with 120 dogs.
- That the game can be finished, which a test does by playing it, and that every odd dog gets a newcomer in the end.
- That games of random moves don't panic, and that their saves read back the same, as does one from the game's first version. That a save with two dogs of one name loads and plays on.
- That a visit's picture, caption and tick agree. For generated dogs, tests find where the paws, head, ears, nose or rump are at each kind of hurdle, and compare a bowl's caption with the pose. At the water, the nettles, the dust, the bowl, the bell and the walker's hand, they also measure one dog against the prop in Chromium, at an exact fit and a centimetre out, and at the last three with 55 cm to spare.
- That the tree opens with names of at least 11 px, that the chosen dog is in the frame and clear of the buttons, and that a mouse, a finger and the keys can reach far dogs. The tests use 6 to 120 dogs, and windows from 320 to 1920 px wide.
- The rest of what the page shows: figures, growth charts, odds and the record. Most of the artwork has only been looked at.
- That looking at a wait leaves the save alone. That at 320 px all four tabs show whole, and the dogs' labels stay apart, even in a yard of very long dogs.
- That Town's row shows the chosen dog whole on a phone, however it came to be chosen.
- That the names on the street are whole and clear of each other, from 320 to 1920 px, with the widest letters. Their size is set in the style sheet.
- That a visit is all in view: scene by scene on three small phones, and with the longest words in 19 windows.
- That the charts, the bars and the chosen dogs' names can be read in high contrast. test/forced_colours.mjs reads their pixels in the light and dark themes that Chromium emulates.
- Saving, two tabs at once, and fitting a phone. Surviving a crash rests on Stet's storage, and was tried by hand.
- That the keyboard's focus stays clear of the top bar, and that the button which places a dog never appears where *Skip* or *Close* was.

## The code

site/src/rules is the game, with no vars or views. art has the drawings, in centimetres, and screens has the views. game.stet holds the saved kennel, and every change goes through it.

The page uses Stet's look, icons, tabs, dialog, toasts, data_table and zoomable. It leaves out tree_view, since an item there has one parent and a dog has two. It leaves out range_slider, since a bed needs only one thumb, and tooltips, since each explanation is printed where a phone can show it. A resident is chosen with the browser's own select, and not with menus or combobox, since there are at most five plain options.
