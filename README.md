# The Overnight Lily League

This page turns two nights on a pond into a tournament that you scroll through. Giant water lilies really do warm up to lure beetles, lock them in for a day and reopen pink. Here you back one of five lilies, and decide how much of its energy to burn on warmth and scent. More heat draws more beetles but leaves less to feed them, and you score only for those with the strength to fly on to a fresh white flower.

The scene is a mosaic whose gold tiles are the lilies' energy, and a jacana and a caiman call the game. It's made of HTML and SVG, and written in Stet.

## Run it and play a night

You need Stet, and node 22.15 or later. In this folder, run:

    stet run

1. Open <http://127.0.0.1:8080/?pond=mirror&lily=real&heat=5>. You're backing Real Victoria on Mirror Lagoon, at heat 5.
2. Scroll down, or press "Scroll into dusk" to watch it play for about two minutes. At 20:00, Dynamo lead with 9 beetles to your 5.
3. At 21:15 the petals shut. Dynamo's catch reads "9 + ?", and the commentators have only clues to go on.
4. At 18:30 on the second night the flowers reopen, and Dynamo have 17 beetles to your 10. But theirs are underfed, so at full time you have 10 points and they have 1.
5. Scroll on to the match report, which says "Real Victoria win!". Choose the column for heat 8 and scroll through the night again. You catch 13 beetles this time, and are "Beaten by Inter".

You can scroll back at any time, or drag the time slider. The opening screen has the other ponds and lilies, and "Play a season" crosses all five ponds and ends with a trophy.

## What's proved, and what's only tested

These are proved of the simulation and the figures that come from it, for every lily, on a single night and in every round of a season:

- No gold tile is made or lost. Each moves only as the rules below say, and the total under the charts always adds up.
- Beetles go to the flowers that tempt them most, and none gets in or out of a closed flower.
- A beetle scores just when it sets out with enough tiles for its flight, and the title goes to just the lilies with the most points.
- The standings have the right order, ranks, beetles, rations and points.
- Until the flowers reopen, what a rival caught in the last wave makes no difference to those, or to the number of tiles seen in any halo or chart. It reaches the commentary only through the clues.
- In a season, each lily carries over just the tiles that it banked, the table adds up the finished rounds, and no round changes an earlier one. The challenger picks the heat that scored most in its trials.

Everything else is only tested. That includes the picture, the commentary's words, the scrolling and the controls, and that the page shows the right game at the right moment. So it's tested, and not proved, that scrolling back returns each tile, and that no heat wins on every pond. [Checking it](#checking-it) has the detail.

## The game

The ponds and all of their figures are made up, and there's no luck in the result. The night is told in 22 *beats*, which are the steps of the time slider.

| Pond | Swarm | Night low | Scent | Crossing | Usual heats |
|-|-|-|-|-|-|
| Mirror Lagoon | 55 | 23°C | 3 | 2 | 4, 10, 7, 8, 2 |
| Cold Snap Reach | 33 | 18°C | 3 | 2 | 3, 10, 5, 9, 2 |
| Carnival Oxbow | 62 | 25°C | 2 | 3 | 4, 8, 5, 7, 0 |
| Whisper Creek | 27 | 24°C | 5 | 1 | 5, 8, 6, 7, 4 |
| Gale Flats | 51 | 22°C | 1 | 3 | 3, 7, 5, 6, 2 |

- **The lilies.** From left to right they're Inter, Dynamo, Real, Sporting and Padfield. Yours plays the heat that you set, from 0 to 10, and each rival plays its usual heat for the pond, unless it's a season's challenger.
- **The waves.** A sixth of the swarm, rounded down, comes from the left bank at each of 19:00, 19:30 and 20:00. All the rest come from the right bank in the rush, at 20:40.
- **Energy.** Each lily has a halo of 60 gold tiles, and in a season what it has just banked as well. For each of the four waves it burns as many as its heat, whether or not anyone comes. The *account* is the line under the charts that adds up all the tiles. Between beats, it and the charts' labels wait for the next.
- **A beetle's choice.** Beetles choose one at a time. A flower's appeal is 4, plus its heat times the pond's scent, plus its nearness, which goes from 4 for the flower nearest to the beetle's bank down to 0 for the furthest. A beetle divides each flower's appeal by the number of guests that it would have, counting itself and those of earlier waves, and takes the flower where that comes to most. A tie goes to the flower on the left, even in the rush.
- **The catch.** The rush is too quick to count, and in a rival's flower it burrows out of sight. The beetles that were counted before it stay in view until the petals shut over them, at 21:15. You can see into your own flower, but a rival's tiles are dimmed and stay where they were last seen until it reopens. As its petals part, they uncover the counted beetles, and the rest dig themselves out in time for the count at 18:30.
- **The clues.** Five readings hint at what's inside each flower. The sag, at 00:00, is 2 mm for each guest plus up to 6. The rustles, at 02:00, are 6 for each guest plus up to 29. The thermometer, at 04:00, is exact. The chews, at 12:00, are 8 to 12 for each tile of that meal. The heron's stare, at 15:30, is a second for each guest plus 2 to 21. The errors are the same at every visit. The commentary says that the rustles agree with the sag only if both name just the same rivals.
- **What may give a catch away.** A catch may show as the petals part, from 18:02, while the standings still say "9 + ?". A patient viewer may count the rush, since each beetle flies to its real flower. The clues may settle a catch, for someone who knows their errors.
- **Meals.** There are six, at 22:00, 00:00, 02:00, 06:00, 12:00 and 15:30. At each, every guest eats one tile from the halo. They're served in the order in which they arrived, starting from the first at every meal, so when tiles run short the last to arrive go without.
- **The cold.** A flower is as warm as the night's low plus its heat. At 04:00, each guest shivers away one tile for each degree that its flower is below 26°C, or all that it has eaten if that's less.
- **The last flight.** In the order in which they arrived, a lily's guests take turns to head for the near, the middle and the far white flower. The leg to the near one costs the pond's crossing, and each leg after it one tile. A beetle that can pay for all of its legs scores a point for the lily whose pollen it wears. One that can't pay for a leg spends what it has, and ditches there. From 18:30 the three flowers are labelled with their cost in tiles. Beetles fly in their lily's color, each flower counts those that have landed by lily, and each lily shows how many of its own have ditched. A lily's plates leave the upper half of its flower in sight, on a phone too.
- **The standings.** They go by beetles caught, and from 19:15 on the second night by points. From the rush until the reopening they go by the count at 20:00, even for your lily, and give no ranks. So your 13 can sit below a rival's "8 + ?", and the caption says "in order of the 20:00 count". Teams that are level share a rank, and are listed from left to right.
- **Rations.** The standings give each lily's ration, which is its food for each guest. Take the tiles in its beetles, and add those in its halo, but no more than one for each guest at each meal still to come. Divide by the number of guests, and round down to one decimal place. A lily with no guests shows a dash. A ration doesn't look ahead to later waves, burns or the cold, and from take-off, at 19:00 on the second night, it stays as the beetles set out.
- **Short rations.** A ration is short when it's below the cost of the middle flower. It's then marked with a ▼ on a pale patch, and a screen reader says "short". It's an average, so beetles may still ditch when it isn't short.
- **A rival's ration** is a "?" from the rush until the reopening, and has no mark, since a figure, a dash or a mark would give its catch away. Your own always shows.
- **Full time.** The tiles that are still in a halo or a beetle are left over. The lily with the most points wins, and lilies that are level share the title. The match report shows what every other heat would have scored.

## The season

A single night is the default. "Play a season" starts five rounds, one on each pond in the order above, and each is a night of the game.

- **Rounds.** You choose your lily in round 1, and keep it. Your heat starts where you last set it, in a new season too. You may scroll back and change it until you go on to the next pond. "Leave the season" gives the single night with that pond, lily and heat. It doesn't ask first, and Back doesn't undo it, but the season's address still reopens it.
- **Roots.** At full time each lily banks the tiles that are still in its halo, up to 6. Tiles in beetles aren't banked. It starts the next round with 60 plus what it has just banked, so never more than 66. Banked tiles count as left over, and are marked in that chart. Round 5 banks nothing, and nor does a single night.
- **The table.** It has each round's points, the total, and the ponds won, where a shared win counts. It goes by total, and then by ponds won. Lilies that are still level share a rank, and are listed from left to right. The current round counts only from its full time.
- **The challenger.** From round 2, this is the first rival listed in the table. It plays the heat that would score it most points on this pond, with this round's halos, if the other four, yours included, played their usual heats. A tie takes the lowest heat.
- **The report.** The table and what each lily banked replace the chart of other heats. Round 5's report crowns those ranked first.
- **The address.** `?lily=real&season=5-8-2` is round 3 at heat 2, after heats 5 and 8, whatever `pond` and `heat` say. Only the heats before the first bad one count, and five at most. With none, it's a single night. Going on replaces the address, so the browser's Back doesn't reopen a finished round.

## The page

- **The address.** Your pick is kept in the address, so a link shows a friend the same night. A link starts at the opening screen, unless it names a part of the page, as `#report` does.
- **Play.** The wheel, a finger, the scroll bar and the scrolling keys all take over from Play, and so does anything else that moves the page by a pixel. Space presses the Play button if that has the focus. "Scroll into dusk" gives up the focus, so Space then scrolls.
- **Keys.** A control takes keys only while its middle is in sight, and not off the window or behind the picture. Otherwise a scrolling key scrolls, Left, Right and Enter do nothing, and the control loses the focus. From 18:00 Tab skips the opening screen too, so scroll back to it to change your pick. In the night, Tab never changes the beat.
- **Touch.** A touch on a slider does nothing until it has gone 10 pixels from where it landed. If by then it has gone at least as far up or down as sideways, or the browser has begun to scroll, it's a swipe, and never moves the slider, whichever way it turns. If it has gone further sideways, it's a drag. One that lifts sooner is a tap, which sets the slider as it lifts.
- **The window.** The page fits any window of at least 320 by 550, either way up. Resizing the window or turning a phone leaves you at the same moment, and Play goes on if it was going. The opening screen stays in view, and so does the match report, which goes back to its heading if you had scrolled past that.
- **Coming back.** Back, Forward and a reload return to the moment that you left, at any window size, with Play stopped. They never show a later moment on the way. Each visit has its own moment, which is kept in the tab's session storage and not in the address.
- **High contrast.** The mosaic keeps its colors, and the rest takes the theme's. Your pond and lily are highlighted, and so is the played heat in the match report, where beetles that scored are solid.

## Limits

- Stet's pages are experimental, and this one has only been tried in Chromium. No real phone or screen reader has been tried.
- Play can't notice a smooth scroll that a script starts, such as an extension's, and cancels it.
- The click that stops Play may move the page two steps on a scroll bar's arrow, or less than a screenful in its track.
- A double click's second click may reach the next screen.
- A wider font or larger text than usual may not fit. The picture's text shrinks with the picture.
- If the browser refuses session storage, or it's full or has been cleared, a page that has to load again shows the opening screen.

## Checking it

    stet prove                        # proves the claims
    stet test                         # runs the tests, some of them in Chromium
    stet test --scripts               # also runs those in test/, which drive Chromium themselves
    stet test --browser --only 275    # scrolls through all 275 single nights and back, which is slow

### More of what's proved

- **Tiles.** Each of a lily's tiles has a place of its own. Each burn, meal, shiver and leg of the flight comes in its turn, and nothing else moves a tile until full time, when every tile is in a chart. No tile goes back to a halo, passes between beetles or leaves a chart.
- **Beetles.** Each wave is of the right size. Once it has landed, none of its beetles would do better in another flower, and ties have gone to the left. A flower sheds its pollen before it turns pink, and until then all who came in are still inside. Nobody has a point before the last flight.
- **The standings.** Each lily is listed once, with the right number ditched, and those ranked first at full time are the champions. The 9 in "9 + ?" is the count at 20:00, and no more than the catch. A ration's figure, dash, "?" and mark each show just when "The game" says. After the rush, only the cold changes the food that a ration counts.
- **Secrets.** A shut rival's tiles stay as the rush left them.
- **The commentary.** The leaders that it picks are just the lilies with the highest figure. That it compares the right figure isn't proved.
- **The season.** The ponds come in order, with the same lily. The table lists each lily once, in the right order and with the right rank, and just those ranked first are crowned, at round 5's full time. The challenger is the rival that "The season" names. It tries all 11 heats, and a tie takes the lowest.

### What the proofs leave out

- They take as given the ponds' figures, the heat that each lily plays and the hours of the timetable. So it's only tested that the challenger tries its heats on the right night, and then plays the one that it picked.
- It isn't proved that the code never panics, though every game is played without one. Nothing that's called proved rests on a check at run time.
- Nothing is proved of how much a clue gives away, and a viewer can always work a catch out from the rules. The proofs wouldn't notice code that did the same, so package.stet lets only the league, the season and the match report make a game, and only the league make a season.

### What the tests try

Many tests play *every game*, which is all 275 single nights (5 ponds, 5 lilies and 11 heats) and all 1,221 different rounds that a season can come to.

- **The rules.** In every game, each pile of tiles, beetle and ration is compared with a second, plain version of the rules, and so are random whole seasons. Reading and writing the address has tests of its own.
- **The balance.** Each lily at each heat loses on some pond, and each can win each pond outright. Each lily can also win a season outright, but none of the 55 seasons of one heat finishes first or wins all five ponds.
- **The picture.** In every game, each tile is drawn in its halo, on the beetle that ate it or in its chart, and each stack fits its chart and matches its label. The tiles marked as banked are as many as were, and came from the halo. Your beetles stay behind the shut petals, a rival's show just when "The game" says, and only those that scored are drawn and counted in the fresh flowers.
- **The words.** In every game, the tests check each line of the standings, the clues' errors and the match report's figures, winners and advice. They also check each figure and lily that the commentary gives, and whether a lead is kept, taken or shared. A few games check the rest of the wording, and the tables, signs and crowning as the browser draws them.
- **Secrets.** In every game, four other outcomes of the rush give the same charts, tiles, beetles and scent, from 20:40 until the petals start to part. The captions and the standings' fourth column give nothing away but the clues.
- **Scrolling back.** A browser scrolls to full time and back, and compares the tiles, labels, standings and commentary at six stops. It plays 25 single nights, which have each lily on each pond and every heat, and a season's round on each pond. In a few seasons, scrolling back takes the round out of the table, and the controls change only the current round.
- **The page.** Resizing, coming back and touches on the sliders are tried at random, and watched in every frame. Each way of stopping Play is tried, and each key on each kind of control that's out of sight. Each beat's longest call and a season's screens have to fit at the tightest sizes and at random ones, and the seven columns and the last flight's plates in one game each. High contrast is read from the pixels, in a dark theme and a light one.

## The code

It's all in site/src, and starts at app.stet. `stet run --watch` rebuilds the page as you edit.

- rules/ is the simulation, and has no vars or views. secrets.stet says what the audience can't know of a rival, and from when.
- commentary/ turns a game into words. It has the only claims outside rules/.
- scene/ cuts the mosaic and draws it. It keeps no state.
- panels/ has the HTML round the picture. team_sheet.stet is the opening screen, and scoreboard.stet the standings.
- scrolling/ keeps the time. track.stet measures the page, clock.stet follows the scroll bar, play.stet has Play and all that stops it, and returning.stet brings people back to their moment.
- league.stet holds the pick and the season, and turns the clock back before it moves to another night. visit.stet keeps the address and the saved moment in the browser's history, and keyboard.stet decides where a key goes.

rulebook.stet states "The game" again for the claims, and model.tests for the tests. Likewise season.stet's claims and season_model.tests both state "The season". A change of rule goes in each of them. They only look like copies, so keep them apart from the code that they check.

A test is beside the file that it tests, or else is named for its subject, as fitting.tests, rewinding.tests and secrecy.tests are. viewer.tests has the steps that the page tests share. The scripts in test/ try what a page test's browser hasn't got, such as a scroll bar or high contrast.

The page uses Stet's look and icons, and extra/data_table for the standings and the season's table. The ponds and lilies are radio buttons and not widgets/tabs, since they're choices in a form with no panel each. It doesn't use Stet's router, which brings people back to a pixel and not to a moment. The charts are drawn here, since they're made of the picture's own tiles.
