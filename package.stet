stet 56 sha384:658c0ceddce032c2ec93ad0d6c2df790ca35b82e3f3ce2910de0543e517042ed50e513aa28f6096ac7d51be6bb79e9c1

// The sites that the page may load from or send to. It checks each address against this as it runs (stet doc NEEDS, Pages).
limits site
  may connect to self

  // The claims that keep a catch secret wouldn't notice code that played the pick again to learn it.
  only site/src/league, site/src/rules/season, site/src/commentary/verdict may use site/src/rules/game.Game.new
  only site/src/rules/season may use site/src/rules/game.backed_points
  only site/src/league may use site/src/rules/season.Season.new
  only site/src/rules/game may use site/src/rules/swarm.share_swarm
  only site/src/panels/report may use site/src/commentary/verdict.stet

ui site/
