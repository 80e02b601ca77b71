stet 55 sha384:26ddffcae810c9e652173bd82c143449b901fbec22662ef3d37be99e9c436ea6b13803723d2f2c6d0cbd96cded67af8a

// All that this program may access. The stages are the operator's programs, and have their rights.
limits src/main.stet
  // Syncing a folder counts as reading it, and a listed file's folders and links can be anywhere.
  may read anything
  may edit $--out
  may run anything
  only src/processes may use exec.any_program
  only src/names may use system.any_path
