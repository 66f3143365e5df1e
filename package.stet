stet 55 sha384:26ddffcae810c9e652173bd82c143449b901fbec22662ef3d37be99e9c436ea6b13803723d2f2c6d0cbd96cded67af8a

// All that this program may access. If its code needs more, stet check says what to add.
limits src/main.stet
  // The lock for --left is beside that file, in whatever folder its links lead to. A pattern only
  // names folders of one depth, so no narrower line allows all of those. Paths aren't checked at
  // run time, then, and it's the lines below that limit them, as the program is built.
  may edit anything

  // main reads the list and the order, table_builder saves the table, table_file reads it, and
  // left_file keeps --left and its lock. A save counts as reading too.
  only src/main, src/table_builder, src/table_file, src/left_file may use files.read
  only src/table_builder, src/left_file may use files except files.read
  only src/left_file may use file_details.resolve_link, file_details.with_parent

  // Only main gives those modules a path, which it has from the command line. No data can name one.
  only src/main may use src/table_builder.build, src/table_file.open, src/left_file.refuse_table
  only src/main may use src/left_file.LeftFile.lock, src/left_file.LeftFile.start
  nobody may use other opt-outs
