stet 56 sha384:658c0ceddce032c2ec93ad0d6c2df790ca35b82e3f3ce2910de0543e517042ed50e513aa28f6096ac7d51be6bb79e9c1

// The sites that the page may load from or send to. It checks each address against this as it runs (stet doc NEEDS, Pages).
limits site
  may connect to self
  // A round has one town, which is the one at its game's address.
  only site/src/rules/game may use site/src/planning/plan.plan_town
  // Every corner looks the same, so site/src/street/ can't ask about the round or the map.
  only site/src/app, site/src/state/, site/src/views/ may use site/src/state/
  // One file touches what's saved, and three change it by way of that one.
  only site/src/state/saves may use Storage
  only site/src/state/play, site/src/state/drawing, site/src/state/records may use site/src/state/saves.stet
  only site/src/state/play, site/src/state/saves may use site/src/state/drawing.forget_edits
  // A best only changes by way of the list of towns that have been seen, as a round ends.
  only site/src/state/records may use site/src/rules/scores.Scores.add
  only site/src/state/records may use site/src/state/saves.change_scores, site/src/state/saves.change_seen_towns
  only site/src/state/play may use site/src/state/records.record_ending
  only site/src/app, site/src/views/ may use site/src/views/ except site/src/views/art.stet

ui site/
