// Comments whose ID is taken, and other things that are left in duplicates/.
import file_details
import io
import server/scenarios { CommandResult, main_host, read_file, run_command, write_file }
import ./newsroom { arrive, contents, ids_in, with_spool, work_until_idle }

test "a comment whose ID is taken replaces nothing, and is kept" with scenarios {
  with_spool("", () => {
    first = "s/{each("released", "rejected", "set-aside")}/a"
    write_file(first, "first")
    for text in ["second", "third"] {
      arrive("a", text)
      expect work_until_idle().stdout == ""
    }

    expect read_file(first) == "first" and ids_in(:inbox) == ""
    expect read_file("s/duplicates/1/a") == contents("a", "second")
    expect read_file("s/duplicates/2/a") == contents("a", "third")
  })
}

test "the first comment with an ID is the one that's checked" with scenarios {
  with_spool("", () => {
    write_file("s/{each("catch-up", "checking")}/a", contents("a", "first"))
    arrive("a", "second")
    expect work_until_idle().stdout == "a "
    expect read_file("s/released/a") == contents("a", "first")
    expect read_file("s/duplicates/1/a") == contents("a", "second")
  })
}

const one_repeat = """
  mode          calm
  latest waits  none
  inbox         0
  catch-up      0
  checking      0
  released      1
  rejected      0
  set-aside     0
  duplicates    1

  """

test "a file in duplicates/ isn't counted" with scenarios {
  with_spool("", () => {
    for path in ["s/released/c1", "s/duplicates/1/c1"] { write_file(path, contents("c1")) }
    write_file("s/duplicates/notes.txt", "looked at these on Monday\n")
    expect run_command("status s") == CommandResult { stdout: one_repeat }

    tables = """

      Articles
      ARTICLE  CHECKED  WAITING  SET ASIDE  MEDIAN WAIT  LONGEST
      ?        1        0        0          -            -

      Set aside
      ID               ARTICLE  WHY
      duplicates/1/c1  ?        its ID was taken

      """
    expect run_command("report s") == CommandResult { stdout: one_repeat + tables }
  })
}

test "a repeat goes to duplicates/2 if duplicates/1 is a file" with scenarios {
  with_spool("", () => {
    write_file("s/released/c1", contents("c1"))
    write_file("s/duplicates/1", "not a folder\n")
    arrive("c1", "again")
    result = work_until_idle()
    expect result.exit_code == 0 and result.stdout == "" and result.stderr.contains("duplicates/2")
    expect read_file("s/duplicates/2/c1") == contents("c1", "again")
    expect run_command("status s") == CommandResult { stdout: one_repeat }
  })
}

type Stray = file | pipe | link_to_folder | link_to_nothing

test "whatever isn't a folder, under any name, is left alone and not counted" with scenarios {
  stray = each(Stray.all)
  (name, folders) =
    each(("1", [2, 3]), ("2", [1, 3]), ("3", [1, 2]), ("notes", [1, 2]), (".hidden", [1, 2]))
  path: Path = "s/duplicates/{name}"
  with_spool("", () => {
    write_file("s/released/a", contents("a"))
    before = main_host().run_function(() => {
      io.make_folders("s/duplicates")
      match stray {
        :file => io.save(path, "junk")
        :pipe => file_details.make_pipe(path, 0o644)
        :link_to_folder => file_details.make_symlink("../released", path)
        :link_to_nothing => file_details.make_symlink("nowhere", path)
      }

      file_details.metadata(path, follow: false)
    })

    for folder in folders {
      arrive("a", "repeat {folder}")
      expect work_until_idle().exit_code == 0
      expect read_file("s/duplicates/{folder}/a") == contents("a", "repeat {folder}")
    }

    for command in ["status", "report"] {
      result = run_command("{command} s")
      expect result.exit_code == 0 and result.stdout.contains("duplicates    2\n")
    }

    expect main_host().run_function(() => file_details.metadata(path, follow: false)) == before
  })
}
