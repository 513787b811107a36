stet 55 sha384:26ddffcae810c9e652173bd82c143449b901fbec22662ef3d37be99e9c436ea6b13803723d2f2c6d0cbd96cded67af8a

// All that this program may access. If its code needs more, stet check says what to add.
limits src/main.stet
  // A folder in the run may be a link to anywhere.
  may edit anything
  // The operator names the model, which may be a launcher such as mpirun.
  may run anything
  only src/model may use exec.any_program
  only src/home may use system.any_path
  only src/attempt_files, src/seals may use system.Path.any_links
  only src/home, src/ledger may use src/home.Home.confirm
  only src/recorder may use src/saves.Saves.add
