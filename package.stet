stet 55 sha384:26ddffcae810c9e652173bd82c143449b901fbec22662ef3d37be99e9c436ea6b13803723d2f2c6d0cbd96cded67af8a

// All that this program may access. If its code needs more, stet check says what to add.
limits src/main.stet
  may listen on $--dir
  may edit $--dir
  may connect to $--dir
  // `show` lists the folder that its file is in, and no narrower line can name that.
  may read anything
  only src/main, src/archive, src/case_files, src/history, src/home, src/offcuts, src/reopening, src/repairs, src/restore may use files
