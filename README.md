# The Overnight Lily League

A scrolling mosaic that reports two nights on a pond as a tournament between five giant water lilies. It's a page of HTML and SVG, written in Stet. Stet's pages are experimental, and this one has only been tried in Chromium.

Pick a pond, back a lily, set its heat, and scroll. You can also press Play, or drag the time slider. A jacana and a caiman call the game, and the match report shows what every other heat would have scored. Your pick is kept in the address, so a link shows a friend the same night. Or play a season, which crosses all five ponds and ends with a trophy.

The wheel, a finger, the scroll bar and the scrolling keys all take over from Play, and so does anything else that moves the page by a pixel. The click that stops Play may move the page two steps on an arrow, or less than a screenful in the scroll bar's track. Play can't notice a smooth scroll that a script starts, such as an extension's, and cancels it. Space presses the Play button if that has the focus. "Scroll into dusk" gives up the focus, so Space then scrolls.

A control takes keys only while its middle is in sight, and not off the window or behind the picture. Otherwise a scrolling key scrolls, Left, Right and Enter do nothing, and the control loses the focus. From 18:00 Tab skips the opening screen too, so scroll back to it to change your pick. A double click's second click may reach the next screen.

A touch on a slider does nothing until it has gone 10 pixels from where it landed. If by then it has gone at least as far up or down as sideways, or the browser has begun to scroll, it's a swipe, and never moves the slider, whichever way it turns. If it has gone further sideways, it's a drag. One that lifts sooner is a tap, which sets the slider as it lifts.

The page fits any window of at least 320 by 550, either way up, in the usual font and text size. The picture's text shrinks with the picture. Resizing the window or turning a phone leaves you at the same moment, and Play goes on if it was going. The opening screen stays in view, and so does the match report, which goes back to its heading if you had scrolled past that.

Back, Forward and a reload return to the moment that you left, at any window size, with Play stopped. Each visit has its own moment, which is kept in the tab's session storage and not in the address, so a link starts at the opening screen, unless it names a part of the page, as `#report` does. If the browser refuses that storage, or it's full or has been cleared, a page that has to load again shows the opening screen.

In high contrast the mosaic keeps its colors, and the rest takes the theme's. Your pond and lily are highlighted, and so is the played heat in the match report, where beetles that scored are solid.

    stet run --watch      # serves the page, and prints its address
    stet prove            # proves the claims
    stet test             # runs the tests, some of them in Chromium
    stet test --scripts   # also runs those in test/, which need node and drive Chromium themselves

One slow test, which scrolls through all 275 single nights and back, only runs with `stet test --browser --only 275`.

## The game

The ponds and all of their figures are made up, and there's no luck in the result.

| Pond | Swarm | Night low | Scent | Crossing | Usual heats |
|-|-|-|-|-|-|
| Mirror Lagoon | 55 | 23°C | 3 | 2 | 4, 10, 7, 8, 2 |
| Cold Snap Reach | 33 | 18°C | 3 | 2 | 3, 10, 5, 9, 2 |
| Carnival Oxbow | 62 | 25°C | 2 | 3 | 4, 8, 5, 7, 0 |
| Whisper Creek | 27 | 24°C | 5 | 1 | 5, 8, 6, 7, 4 |
| Gale Flats | 51 | 22°C | 1 | 3 | 3, 7, 5, 6, 2 |

- **The lilies.** From left to right they're Inter, Dynamo, Real, Sporting and Padfield. Yours plays the heat that you set, from 0 to 10, and each rival plays its usual heat for the pond, unless it's a season's challenger.
- **The waves.** A sixth of the swarm, rounded down, comes from the left bank at each of 19:00, 19:30 and 20:00. All the rest come from the right bank in the rush, at 20:40.
- **Energy.** Each lily has a halo of 60 gold tiles, and in a season what it has just banked as well. For each of the four waves it burns as many as its heat, whether or not anyone comes.
- **A beetle's choice.** Beetles choose one at a time. A flower's appeal is 4, plus its heat times the pond's scent, plus its nearness, which goes from 4 for the flower nearest to the beetle's bank down to 0 for the furthest. A beetle divides each flower's appeal by the number of guests that it would have, counting itself and those of earlier waves, and takes the flower where that comes to most. A tie goes to the flower on the left, even in the rush.
- **The catch.** The rush is too quick to count, and in a rival's flower it burrows out of sight. The beetles that were counted before it stay in view until the petals shut over them, at 21:15. You can see into your own flower, but a rival's tiles are dimmed and stay where they were last seen until it reopens. As its petals part, they uncover the counted beetles, and the rest dig themselves out in time for the count at 18:30.
- **The clues.** Five readings hint at what's inside each flower. The sag, at 00:00, is 2 mm for each guest plus up to 6. The rustles, at 02:00, are 6 for each guest plus up to 29. The thermometer, at 04:00, is exact. The chews, at 12:00, are 8 to 12 for each tile of that meal. The heron's stare, at 15:30, is a second for each guest plus 2 to 21. The errors are the same at every visit. The commentary says that the rustles agree with the sag only if both name just the same rivals.
- **What may give a catch away.** A catch may show as the petals part, from 18:02, while the standings still say "9 + ?". A patient viewer may count the rush, since each beetle flies to its real flower. The clues may settle a catch, for someone who knows their errors.
- **Meals.** There are six, at 22:00, 00:00, 02:00, 06:00, 12:00 and 15:30. At each, every guest eats one tile from the halo. They're served in the order in which they arrived, starting from the first at every meal, so when tiles run short the last to arrive go without.
- **The cold.** A flower is as warm as the night's low plus its heat. At 04:00, each guest shivers away one tile for each degree that its flower is below 26°C, or all that it has eaten if that's less.
- **The last flight.** In the order in which they arrived, a lily's guests take turns to head for the near, the middle and the far white flower. The leg to the near one costs the pond's crossing, and each leg after it one tile. A beetle that can pay for all of its legs scores a point for the lily whose pollen it wears. One that can't pay for a leg spends what it has, and ditches there. From 18:30 the three flowers are labelled with their cost in tiles. Beetles fly in their lily's color, each flower counts those that have landed by lily, and each lily shows how many of its own have ditched. A lily's plates leave the upper half of its flower in sight, on a phone too.
- **The standings.** They go by beetles caught, and from 19:15 on the second night by points. From the rush until the reopening they go by the count at 20:00, even for your lily, and give no ranks. So your 13 can sit below a rival's "8 + ?", and the caption says "in order of the 20:00 count". Teams that are level share a rank, and are listed from left to right.
- **Rations.** The standings give each lily's ration, which is its food for each guest. Take the tiles in its beetles, and add those in its halo, but no more than one for each guest at each meal still to come. Divide by the number of guests, and round down to one decimal place. A lily with no guests shows a dash. A ration doesn't look ahead to later waves, burns or the cold, and from take-off, at 19:00 on the second night, it stays as the beetles set out.
- **Short rations.** A ration is short when it's below the cost of the middle flower. It's then marked with a ▼ on a pale patch, and a screen reader says "short". It's an average, so beetles may still ditch when it isn't short.
- **A rival's ration** is a "?" from the rush until the reopening, and has no mark, since a figure, a dash or a mark would give its catch away. Your own always shows.
- **Full time.** The tiles that are still in a halo or a beetle are left over. The lily with the most points wins, and lilies that are level share the title.

## The season

A single night is the default. "Play a season" starts five rounds, one on each pond in the order above, and each is a night of the game.

- **Rounds.** You choose your lily in round 1, and keep it. Your heat starts where you last set it, in a new season too. You may scroll back and change it until you go on to the next pond. "Leave the season" gives the single night with that pond, lily and heat. It doesn't ask first, and Back doesn't undo it, but the season's address still reopens it.
- **Roots.** At full time each lily banks the tiles that are still in its halo, up to 6. Tiles in beetles aren't banked. It starts the next round with 60 plus what it has just banked, so never more than 66. Banked tiles count as left over, and are marked in that chart. Round 5 banks nothing, and nor does a single night.
- **The table.** It has each round's points, the total, and the ponds won, where a shared win counts. It goes by total, and then by ponds won. Lilies that are still level share a rank, and are listed from left to right. The current round counts only from its full time.
- **The challenger.** From round 2, this is the first rival listed in the table. It plays the heat that would score it most points on this pond, with this round's halos, if the other four, yours included, played their usual heats. A tie takes the lowest heat.
- **The report.** The table and what each lily banked replace the chart of other heats. Round 5's report crowns those ranked first.
- **The address.** `?lily=real&season=5-8-2` is round 3 at heat 2, after heats 5 and 8, whatever `pond` and `heat` say. Only the heats before the first bad one count, and five at most. With none, it's a single night. Going on replaces the address, so the browser's Back doesn't reopen a finished round.

## The rules that it keeps

The proofs are about the simulation, and the figures that are worked out from it. They hold for all five lilies, on a single night and in every round. Nothing is proved of the picture, the markup or the scrolling, or that the page shows the right game and moment. Those are only tested.

A *beat* is one of the time slider's 22 steps. The *account* is the line under the charts that adds up the tiles. "In every game" means that a test plays all 275 single nights (5 ponds, 5 lilies and 11 heats), and all 1,221 different rounds that a season can come to.

| Rule | Proved | Only tested |
|-|-|-|
| Every gold tile is accounted for | A lily always has 60 tiles plus its roots, each in a place of its own. Each burn, meal, shiver and leg of the flight comes in its turn, and moves just the tiles that "The game" says. Nothing else moves any until full time. No tile goes back to a halo, passes between beetles or leaves a chart. The account always adds up to 300 plus the roots, and at full time every tile is in a chart. | In every game and at every beat, that each tile is drawn in its halo, on the beetle that ate it or in its chart. That each stack fits its chart and has the right label. Between beats, the labels and the account wait for the next. |
| Beetles choose the most tempting flower | Each wave has the right number of beetles. Once it has landed, none of them would do better by moving to another flower, and ties have gone to the left. | In every game, that choosing one at a time gives the same catches. |
| Scrolling back returns each tile | | A browser test scrolls to full time and back, and compares the tiles, labels, standings and commentary at six stops. It plays 25 single nights, which have each lily on each pond and every heat, and a season's round on each pond. |
| Changing the window's size never changes the moment | | With the page open, at random sizes and moments: the clock, standings and commentary in every frame, the tiles, the scroll position and Play's pace. |
| Coming back never shows a later moment | | Back, Forward and reloads through ten pages, at random sizes and moments: the beat in every frame, and then the clock, standings and commentary. |
| Scrolling stops Play | | The wheel, a finger, each scrolling key, the scroll bar's arrows and track, and a scroll of one pixel. |
| A swipe never moves a slider | | Random touches on both sliders: the address and both settings in every frame of a swipe, and that a tap or a drag does what the mouse does. |
| No key changes the pick through a control that's out of sight, and Tab keeps the beat | | Each key from each kind of control, above the window, below it or behind the picture, and in the night. Tab round the page at every beat. |
| The standings, the latest call and the controls fit the window | | At the tightest sizes and at random ones: each beat's longest call, and a season's screens. In one game each, the seven columns at every beat, and that the last flight's plates clear the upper half of each flower. A wider font or larger text may not fit. |
| High contrast loses no score or choice | | From the pixels, in a dark theme and a light one, on each pond and with each lily: that the text can be read, the choices are marked and each block is solid or hollow as it should be. |
| No beetle leaves a closed flower | No beetle gets in or out while a flower is closed. Until it has turned pink, all who came in are still inside. | In every game, that your beetles are drawn behind the shut petals, and that a shut rival's aren't drawn. |
| A rival's full catch isn't shown before the reopening | Until the reopening, what the rivals caught in the rush makes no difference to the account, the number of tiles in each halo and chart, or the standings' order, ranks, beetles, rations and points. It reaches the commentary only through the clues so far. A shut rival's tiles stay as the rush left them. | In every game, that four other outcomes of the rush give the same charts, tiles, beetles and scent, from 20:40 until the petals start to part. That the captions and the standings' other columns give nothing away but the clues. That a rival's counted beetles show just while it's open, and those of the rush only as they fly in and once the petals part. |
| Only dusted beetles score, and only if they're fed | A flower sheds its pollen before it turns pink, and nobody has a point before the last flight. A beetle scores if it sets out with the tiles for all of its legs, and ditches if not. A lily's points are the number that score, and the title goes to just those with the most. | In every game, the match report's figures, winners and advice, and that just the beetles that scored are drawn and counted in the fresh flowers. In two, the signs as the browser draws them. |
| The standings follow the night | Each team is listed once, in the right order and with the right rank, points and number ditched. Its count of beetles is exact, except for a rival's from the rush until the reopening. Then the 9 in "9 + ?" is its count at 20:00, and no more than its catch. Those ranked first at full time are the champions. | In every game, the text of each line, including the heat, the tiles burned, the clues and the fuel. In a few, the table as the browser draws it. |
| A ration is true to the night | Each figure is the food for each guest, rounded down, and from take-off it's what the beetles set out with. A rival's is withheld just from the rush until the reopening. Otherwise there's a dash just when there are no guests. Just the figures below the middle flower's cost are short. After the rush, only the cold changes the food that's counted. | In every game and at every beat, the text of each ration and whether it's short. In a few, the column and its marks as the browser draws them. |
| The commentary follows the night | Only how it picks leaders: they're just the teams with the highest figure. That it compares the right figure, or says the right thing, isn't proved. | In every game and at every beat, each number that's given in figures and each team that's named, whether a lead is kept, taken or shared, and that the clues are within their errors. The rest of the wording is checked in a few games. |
| No heat wins on every pond | | By playing every single night: each lily at each heat loses somewhere, and each lily can win each pond outright. |
| No tile is made or lost between rounds | A lily banks what's still in its halo, up to 6, and nothing in round 5 or on a single night. Each halo starts round 1 with 60, and each later round with exactly 60 plus what that lily just banked. | In every game, that as many tiles are marked as were banked, and that they came from the halo. |
| The season's table is the sum of the finished rounds | Each lily is listed once, in the right order and with the right rank, points for each round, total and ponds won. The current round counts only at its full time. Just those ranked first are crowned, and only at round 5's full time. | In a few seasons, the table and the crowning as the browser draws them, and that scrolling back takes the round out. |
| Nothing in a round changes an earlier one | The rounds go through the ponds in order, with the same lily. Each follows from its own heat and the rounds before it, and from nothing else. | Reading and writing the address, and that the page's controls change only the current round. |
| The challenger plays its best heat | There's no challenger in round 1, and after that it's the first rival in the table. It tries all 11 heats, and picks the lowest of those that scored most. | In every round, that it tries them on the right night, with this round's halos and the other four at their usual heats, and then plays the one that it picked. |
| Each lily can win a season, but not with one heat | | A season that each lily wins outright, and all 55 seasons of one heat: none finishes first or wins all five ponds. |

What these rules share:

- The proofs take as given the ponds' figures, the heat that each lily plays and the hours of the timetable. Tests check those against a second, plain version of the rules, along with every pile of tiles, beetle and ration, in every game. They check random whole seasons against it too.
- It isn't proved that the code never panics, though every game is played without one. No rule above rests on a check at run time.
- Nothing is proved of how much a clue gives away, and a viewer can always work a catch out from the rules. The proofs wouldn't notice code that did the same, so package.stet lets only the league, the season and the match report make a game, and only the league make a season.
- No real phone or screen reader has been tried.

## The code

It's all in site/src. The scripts in test/ try what a page test's browser hasn't got, such as a scroll bar or high contrast.

- rules/ is the simulation, and what the audience may know of it. It has no vars or views. rulebook.stet states "The game" for the claims, and model.tests states it again for the tests, so a change of rule goes in both. Likewise season.stet's claims and season_model.tests both state "The season".
- commentary/ turns a game into words. It has the only claims outside rules/.
- scene/ cuts the mosaic and draws it. It keeps no state.
- panels/ has the HTML round the picture.
- league.stet holds the pick and the season, and scrolling.stet the time. visit.stet keeps both for the browser's history, and keyboard.stet decides where a key goes.

The page uses Stet's look and icons, and extra/data_table for the standings and the season's table. The ponds and lilies are radio buttons and not widgets/tabs, since they're choices in a form with no panel each. It doesn't use Stet's router, which brings people back to a pixel and not to a moment. The charts are drawn here, since they're made of the picture's own tiles.
