stet 56 sha384:658c0ceddce032c2ec93ad0d6c2df790ca35b82e3f3ce2910de0543e517042ed50e513aa28f6096ac7d51be6bb79e9c1

// The sites that the page may load from or send to. It checks each address against this as it runs (stet doc NEEDS, Pages).
limits site
  may connect to self

  // The search isn't trusted, so its moves only reach the page through the opponent's check.
  only site/src/opponent may use site/src/search.stet

  // No view can open the save for itself, and go around Progress.
  only site/src/game, site/src/chimes may use Storage

  // A worker's script may never arrive, so all work goes through the one file that limits the wait.
  only site/src/page_worker may use Workers

  // Every note goes through chimes.play, which first asks whether sound is allowed.
  only site/src/chimes may use site/src/speaker.Speaker.sound
  only site/src/speaker may use Media

ui site/
