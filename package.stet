stet 55 sha384:26ddffcae810c9e652173bd82c143449b901fbec22662ef3d37be99e9c436ea6b13803723d2f2c6d0cbd96cded67af8a

// All that this program may access. If its code needs more, stet check says what to add.
limits src/main.stet
  may read args
  only src/main may use files
  // It starts no program. But before a second signal ends this one, it closes standard error, and
  // the call that gets hold of that, Exec.standard_stream, counts as a use of programs.
  only src/signals may use programs
  only src/playback may use src/playback.Cues
