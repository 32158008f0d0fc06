# The Overnight Lily League

A scrolling mosaic that reports two nights on a pond as a tournament between five giant water lilies. It's a page of HTML and SVG, written in Stet. Stet's pages are experimental, and this one has only been tried in Chromium.

Pick a pond, back a lily, set its heat, and scroll. You can also press Play, or drag the time slider. A jacana and a caiman call the game, and the match report shows what every other heat would have scored. Your pick is kept in the address, so a link shows a friend the same night.

Resizing the window or turning a phone leaves you at the same moment, and Play goes on if it was going. The opening screen stays in view, and so does the match report, which goes back to its heading if you had scrolled past that.

    stet run --watch    # serves the page, and prints its address
    stet prove          # proves the claims
    stet test           # runs the tests, some of them in Chromium

## The game

The ponds and all of their figures are made up, and there's no luck in the result.

- **Energy.** Each lily has a halo of 60 gold tiles. Its heat, from 0 to 10, is how many it burns for each of four waves of beetles.
- **The catch.** Beetles prefer a flower that's hot, near and not yet crowded. The last wave is too quick to count, and in a rival's flower it burrows out of sight. The beetles that were counted before it stay in view until the petals shut over them. You can see into your own flower, but a rival's tiles are dimmed and stay where they were last seen until it reopens.
- **The lock-in.** Each guest eats one tile at each of six meals, while the tiles last. Before dawn it shivers away one for each degree that its flower is below 26°C.
- **The last flight.** A lily's guests take turns to head for the near, the middle and the far white flower, each of which costs one more tile than the last. A beetle that gets there scores a point for the lily whose pollen it wears, and one that runs out ditches. Lilies that are level on points share the title.

## The rules that it keeps

There are 275 games in all (5 ponds, 5 lilies and 11 heats), so "in every game" below means that a test plays each one.

| Rule | Proved | Only tested |
|-|-|-|
| Every gold tile is accounted for | A lily always has 60 tiles, no two in one place and none above the top of its pile. The parts of the account always add up to 300. | That the right number of tiles moves, that 300 are drawn, and that each stack matches its label. |
| Scrolling back returns each tile | | The picture is worked out from the pick and the scroll position alone. A browser test scrolls down and back, and compares all 300 tiles at each stop. |
| Changing the window's size never changes the moment | | Browser tests draw sizes and moments, and check the clock, standings and commentary in every frame, the tiles, the scroll position and Play's pace. No real phone has been tried. |
| No beetle leaves a closed flower | Whatever happens, in any order, a flower's guests don't change unless it's open both before and after. Until it has turned pink, all who came in are still inside. | That your beetles are placed behind the shut petals, in every game, and that a shut rival's aren't drawn. |
| A rival's full catch isn't shown before the reopening | The standings give no exact count for a rival from the last wave until the reopening. | In every game, from 20:00 until its petals start to part again, a rival's counted beetles are in sight just while it's open, and those of the last wave only as they fly in. |
| Only dusted beetles score | A flower sheds its pollen before it turns pink, and a beetle only scores by flying the leg that ends at its white flower. | That each of yours scores exactly when it took off with enough tiles, in every game. |
| The standings follow the night | The running order has each team once, best first. A row's points, and any exact count of beetles, are the simulation's. A rival's count is inexact from the last wave until the reopening, and only then. | What "best" means at each hour, the ranks, the partial counts and the table as it's drawn. |
| The commentary follows the night | | In every game, the leaders named at each count are those who top the standings, and the suspects named for the sag, the rustles and the heron have the highest readings of the rivals. Other figures are checked in a few games. |
| No heat wins on every pond | | By playing every game: each lily at each heat loses somewhere, and each lily can win each pond outright. |

## The code

It's all in site/src.

- rules/ is the simulation, and what the audience may know of it. It has all of the claims, and no vars or views.
- commentary/ turns a game into words.
- scene/ cuts the mosaic and draws it. It keeps no state.
- panels/ has the HTML round the picture.
- league.stet holds the pick, and scrolling.stet the time.

The page uses Stet's look and icons, and extra/data_table for the standings. The ponds and lilies are radio buttons and not widgets/tabs, since they're choices in a form with no panel each. The charts are drawn here, since they're made of the picture's own tiles.
