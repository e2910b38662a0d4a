# Comments that carry their own check, for workers that are run with `--check sh`. This file is a
# helper, which the scripts beside it read in.
#
# Such a comment's file is both JSON and a shell script:
#
#   { "eval" : "; echo $COMMENT_ID; COMMANDS; exit 0 #", "article": "budget"
#   }
#
# A checker gets the file on standard input, which is where sh reads its commands from. To sh, the
# braces are a group, and "eval" is the command in it. That joins the rest of the line into one text,
# and runs it. There the colon is a command that does nothing, and the # makes a remark of the other
# fields. The space after the first brace, those around the colon and the last line break are needed.

# write_comment PATH ARTICLE [COMMANDS [FIELDS]]
# The commands can't have a double quote or a backslash.
write_comment() {
  printf '{ "eval" : "; echo $COMMENT_ID; %s; exit 0 #", "article": "%s"%s\n}\n' \
    "${3:-:}" "$2" "${4:+, $4}" > "$1"
}

# expect_order IDS: runs a worker on the spool s, which has to check just these, in this order.
expect_order() {
  "$PROGRAM" work s --check sh --until-idle > order
  test "$(xargs < order)" = "$1" || { echo "expected $1, not $(xargs < order)"; exit 1; }
}
