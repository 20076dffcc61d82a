# Legs That Kept Growing

This game is a web page in which you breed imaginary dogs by choosing when their legs, backs, ears and muzzles start and stop growing. Then you find the household that suits each odd result. The aim is to find a dog for each of the town's twelve residents.

## Starting it

You need Stet, the language that it's written in, and Node 22.15 or later. Run this in the project's folder, and open the address that it prints.

    stet run --watch

Stet's pages are experimental, and this one has been tried only in Chromium.

## Your first game

A new kennel has four grown dogs and two puppies, Pip and Button. If you've played before, first press *Start a new kennel*, which erases your old one.

1. Press *Next month*. The puppies grow a little, and the advice under the yard says "Bolster would suit Captain Okafor."
2. Open *Town*, and choose *Bolster* in the row of dogs. All three things on Captain Okafor's list now have a tick.
3. Press *Visit Captain Okafor with Bolster*. Watch Bolster try each thing, or press *Skip*.
4. Press *Let Bolster stay*. You've placed a dog, and the score says "1 of 12 homes".
5. Open *Pairing*, and set *Breed for* to *Mr Longfellow*, who wants a very tall dog.
6. Press the suggested pair, *Marigold × Duchess*. Each of their puppies has a 25% chance of suiting him.
7. In the *Legs* row, press *0 Duchess* under "start at", and *12 Marigold* under "stop at". Those legs will grow for the whole year, so the chance is now 100%.
8. Press *Pair them*. You're back in the kennel with your first litter, Trestle and Mop.

To raise them, press *Next month* and then *Measure and refit everyone*, twelve times over. Either twin can then go to Mr Longfellow. *How to play*, at the top of the page, shows how a dog is measured.

## What's proved and what's only tested

Stet proves some rules for every game that could be played. The four main ones are these.

- **A household accepts a dog only if its actual measurements pass every listed doorway, step and reach.**
- **Each growth gene comes from one of the two parents.**
- **No bone shrinks with age,** and no month of a dog's history is ever rewritten.
- **Dogs already placed stay in the family record.** No move removes a dog, or changes a placed one.

The others are marked *(proved)* below, and an unmarked rule is only tested.

The proofs stop in three places.

- They say nothing about a call that panics.
- They take the game's tables as given: what each meal adds, a newborn's size, the founders' genes and what each resident lists. They also share with the code the lookups that find a part's bone and its genes.
- They end at the kennel's methods. It's only tested that `play` in game.stet does nothing else to the save, that each move reaches its own method, that a screen passes on the dog, the picks and the household that you chose, and that it shows the figures that it's given.

Tests cover the rest, though most of the artwork has only been looked at.

- Slow models try every set of picks, toss and unmeasured meal, to check the suggestions, forecasts, waits and chances. The odds are compared with real litters.
- One test follows the steps above, and another finishes the game. Games of random moves don't panic, and their saves read back the same, as does one from the first version.
- Generated dogs are posed at each kind of hurdle, and one is measured against six of the props in Chromium.
- Layouts are tried from 320 to 1920 px wide, with the widest names and up to 120 dogs. The size of the street's names is only set in the style sheet.
- Two scripts time the suggestions, and read the pixels of the high-contrast themes that Chromium emulates.
- Reloads and two tabs at once are tested. Surviving a crash rests on Stet's storage, and was tried by hand.

## The rules

### Growing and care

- Each month, a puppy gains exactly one month's growth, in just the parts that are due at its own age. A grown dog doesn't change. *(proved)*
- A dog is comfortable if its bed and ramp fit its real body. A comfortable puppy grows by the meal that's served, and any other by a light one. *(proved)*
- Measuring updates your figures, and shows which genes a puppy got. The growth chart keeps a gene open until a measurement shows it.
- Refitting a freshly measured dog makes it comfortable. *Measure and refit everyone* leaves every dog in the kennel measured, comfortable and on the same meals, and doesn't touch a comfortable dog's bed or ramp. *(proved)*
- Caring for a dog, renaming it or placing it changes neither its body nor any other dog, except that none stays meant for a resident who gets a dog. A move that's refused changes nothing. *(proved)*
- When the advice names a match, it prefers a dog with the resident that it's meant for, then any resident, and then a newcomer. Ties go to the earlier dog, and then the earlier arrival.

### Forecasts and waits

- A growing puppy's card forecasts the least and greatest grown length of each bone, and warns if the puppy is uncomfortable. Town gives a range for each listed item, with "will pass", "might pass" or "will fail".
- A puppy that's kept comfortable on the same meals ends inside every range, and every "will pass" and "will fail" comes true. *(proved)*
- The ranges and "might pass" are as exact as the tape and the chart allow. Each month since the last measurement may have been any meal, and each open gene may be either parent's. Parts that grow in the same month share a meal, so an item that two bones decide can have a narrower range than theirs suggest. The forecast doesn't use what the wait or the news shows of an unmeasured puppy.
- A puppy that's meant for somebody, and measured this month, also shows its chance of suiting them on each diet.
- The wait counts from this month to the first in which the puppy is grown, as in "Grown in March, year 2, in 7 months." While an open gene could change that date, it gives the earliest and the latest, and is no wider than it need be. Measuring narrows it, and so does a month at which the puppy could have stopped and didn't.
- Whatever its meals, bed and ramp, a puppy isn't grown before the earliest month of its wait, and is grown from the latest on. The wait is a single month if the chart allows only one. *(proved)*
- The wait is also under a puppy's name in the yard and in Town, unless it needs a refit. It's on Town's disabled visit buttons too, where "can visit in" doesn't mention a refit that will be needed. Looking at a wait leaves the save alone.
- Forecasts, waits and chances give nothing away. They're the same for any two growing puppies of one age, on the same meals, with the same last measurement and chart. *(proved)*

### Pairing

- Two dogs can be paired just when all of these hold. *(proved)*
  - Both are grown, and each either has a home or is measured and comfortable.
  - They aren't close kin, which means the same dog, a parent and its puppy, or two that share even one parent.
  - No more than three of the eight genes are picked.
  - Two of the eight beds are free.
  - Any resident that they're bred for is waiting.
- Twins arrive at once, with those two dogs as their parents, and no other dog changes. Both get each picked gene from the parent that it was picked from. Only the four founders have no parents on record. *(proved)*
- Each gene that isn't picked is a fair toss for each twin. Since placed dogs can be parents, no gene is ever lost.

### Breeding for a resident

- Choose a waiting resident on Pairing, or from their card in Town, to see the pair's chance at each item on their list. Like the picks, that choice belongs to one tab and isn't saved. It returns to nobody when they get a dog, or a new kennel starts.
- At most three pairs are suggested, and each could be paired if beds were free. *(proved)*
- They're suggested whether or not beds are free, by the best odds that three picks can give. If no pair has a chance, they're the nearest, by the fewest centimetres that a puppy would miss by over the whole list. Ties go by the record's order, and choosing a pair clears the picks. With 50 dogs, suggesting takes under a second.
- Twins are meant for whoever they were bred for, and start on the diet that the odds name. If they're bred for nobody, they start on regular meals. *(proved)*
- The odds name the diet with the best chance, or regular meals at 0%.
- Any dog in the kennel can be meant for any waiting resident, or for nobody, which leaves its meals alone. Months and other chores don't change that. A placed dog is meant for nobody, and a resident who isn't waiting is refused. *(proved)*
- Who a dog is meant for is saved, and shows on both their cards. It reserves nothing.

### Households and visits

- A resident's list is always their row of the table in residents.stet, and a newcomer's is a doorway, a step and a reach. *(proved)*
- Only a grown, comfortable dog in the kennel can be placed, and one that passes a waiting household's list is never refused. *(proved)*
- A household gets one dog. It stops waiting once it has it, and never comes back. A resident doesn't leave before then, and after each month one is waiting unless all twelve have their dogs. *(proved)*
- After each month, every waiting newcomer would accept a grown dog that's in the kennel, and no household that would accept one has left. A grown dog has nobody to accept it only if that month's newcomer came for another dog. *(proved)*
- One newcomer arrives each month while there's a grown dog that nobody suits, so every odd dog gets one in the end. Newcomers don't count toward the twelve.
- A puppy or an uncomfortable dog can't visit. A visit's picture, caption and tick agree, however much the dog has to spare.
- A dog that passes a bowl gets its nose to the food, and the caption says how: down to it, straight ahead, or by a ramp if the food is above its nose. A tall dog is patted on the head, and rings the bell from higher up the rope.

### Names

- No renaming, birth or other move gives a dog a name that another in the record has. Until it has a home, a dog always gets the name that's typed, trimmed, if that's free or its own and isn't blank. *(proved)*
- Capitals and spaces at the ends make no difference to a name. A doubled space or an invisible character does, so two names can still look alike.
- While the field is blank or holds a taken name, the dog has the one from before the edit. If another tab has given that away meanwhile, it keeps the last free one that was typed, since each edit is tried on the newest save. Enter needn't end the edit, but leaving the field does.
- Two dogs that share a name in an older save may keep it, with no message, and change its capitals. A new name for one of those is saved when you press Enter or leave the field or the page. Any other dog's is saved at each key.

### The family record

- The record shows every dog's parents, growth and home.
- The tree's layout has a card for every dog, joined to both its parents and no others. No cards overlap, and each line keeps a gap from every card but the two that it joins. Lines may cross, but run together only from one parent or to one litter. *(proved)*
- The tree is drawn from that layout, with rounded corners. Choosing a dog marks the lines to its parents and its puppies.
- The tree opens with the chosen dog in its frame and clear of its buttons, and with names of at least 11 px. It does so again if the frame or its own size changes, and it moves to any dog that's chosen or tabbed to. A mouse, a finger or the arrow keys can move it, and zooming out shows everyone.

### On the screen

- Every screen fits a phone, and at 320 px all four tabs show whole. The keyboard's focus stays clear of the top bar.
- Labels in the yard stay apart. One that's wider than its dog pushes the neighbours away, so a crowded yard may scroll even in a wide window.
- Town's row of dogs scrolls to show the chosen one whole, without moving the page, when Town opens and whenever the choice or the row changes. Each visit button names the dog.
- On the street, a placed dog's name is whole under its own house and clear of the others, at 11 px or more, on as many lines as it needs.
- In any window of at least 568 × 320 or 320 × 568, a visit's whole picture, caption and buttons are in view together, and only the list scrolls. Toasts from earlier moves are hidden meanwhile. The button that places a dog never appears where *Skip* or *Close* was.
- In a high-contrast theme, light or dark, a month on any chart or bar is solid if the part grows, striped if it might and hollow if it doesn't, and this month has a ring. A chosen dog's tile has a thick edge, and its name can be read.

### Saving

- The kennel is saved in the browser, where it's shared by the tabs and outlasts a crash.
- *Start a new kennel* acts only after a yes, and the only other code that writes the save is `play` in game.stet. *(proved, on Stet's experimental model of pages)*
- Starting again erases the kennel and its record, and ends any visit or half-made pairing in every tab. The new kennel gets a stamp, which is a random number, and each move carries the stamp of the kennel on screen.
- A tab that still shows the old kennel can't make a move in a new one, as long as their stamps differ. *(proved)*
- A save is checked against the claims on Kennel, Dog and Household as it's read. So it's refused if it has no dogs, a gene from neither parent, growth that doesn't follow from a dog's genes and age, a list that isn't the household's, a dog that doesn't fit its home, a household with two dogs, a litter from close kin, a ninth dog in the kennel, or a dog that's meant for somebody though it has a home or they aren't waiting.
- A save that's refused, or can't be read, gives way to an older one if there is one, or else to a new kennel, and the page says so.

## Limits

- **A kennel has no backup.** It can't be downloaded or restored, so clearing the site's data loses it. A save that can't be read is kept in storage, but the page has no way to get it back.
- **A save that's edited by hand gets only the checks above.** One that has had a dog taken out can still be read. So can one that's set to month 2^56, where *Next month* then panics. Play can't lead to either.
- **Two kennels have no stamp:** a browser's first, and the one that follows a cleared save. So a move that was meant for one of those can be made in the other.
- **A very wide name overhangs its card in the family tree.** Fourteen Ws do, and can still be read.

## The code

The page is drawn in HTML and SVG. These commands check it.

    stet prove
    stet test --scripts

| Where | What's there |
|-|-|
| site/src/rules | The game and most of its claims, with no vars or views. kennel.stet says what's always true of a kennel. |
| site/src/rules/kennel | The ways to change a kennel: moves, names, arrivals, litters and placing. These are parts of kennel.stet's module, so its claims on every method cover them. |
| site/src/art | The drawings, in centimetres. The tree's layout and its claims are in pedigree.stet. |
| site/src/screens | The views. dog_row, dog_words and hurdle_lines hold pieces that several screens share. |
| site/src/game.stet | The saved kennel. Every change goes through it. |
| site/src/app.stet | The page's frame, and the two claims about who writes the save. |
| site/src/testing | Every helper that test files share. The tests themselves are beside the code. |
| test | Two scripts that try the built page. They share browser.mjs, which serves it and drives Chromium. |

The tables of meals and residents are part of the saved format. Changing one would turn old saves away, so `stet check` stops it until there's an upgrade (`stet doc HOW.migrate`).

The page uses Stet's look, icons, tabs, dialog, toasts, data_table and zoomable. It leaves out tree_view, since an item there has one parent and a dog has two. It leaves out range_slider, since a bed needs only one thumb, and tooltips, since each explanation is printed where a phone can show it. A resident is chosen with the browser's own select, and not with menus or combobox, since there are at most five plain options.
