stet 55 sha384:26ddffcae810c9e652173bd82c143449b901fbec22662ef3d37be99e9c436ea6b13803723d2f2c6d0cbd96cded67af8a

// All that this program may access. If its code needs more, stet check says what to add.
limits src/main.stet
  // With any less, the runtime would refuse a path through a link in the current folder.
  may read anything
  // The last is the name that file_changes.create_unnamed uses for an instant. With all of /tmp
  // here, the runtime would refuse --into through a link that leads out of /tmp.
  may edit $--into, ., /tmp/tmp-*-*-*-*
  only src/links may use system.any_path
