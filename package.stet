stet 55 sha384:26ddffcae810c9e652173bd82c143449b901fbec22662ef3d37be99e9c436ea6b13803723d2f2c6d0cbd96cded67af8a

folder src/grade restricted
folder src/ledger trusted
folder src/session trusted

// All that this program may access. If its code needs more, stet check says what to add.
limits src/main.stet
  may read anything
  may edit $1, $TMPDIR, /tmp
  only src/ledger/store, src/ledger/extents, src/ledger/images may use files except files.read
  only src/session/import_files may use system.any_path
