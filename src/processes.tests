import system { FakeDisk }

with Fs, Disk, FileInfo, FileControl = FakeDisk.new()

fn put(path: Str, text: Str) { Fs.files["/proc/{path}"] = copy text.bytes }

fn add_thread(pid: Pid, thread: Pid, children: Str = "", is_exiting: Bool = false) {
  flags = if is_exiting { 4227084 } else { 4194304 }
  put("{pid}/task/{thread}/stat", "{thread} (a) 1 (b) S 5 {pid} 9 0 -1 {flags} 73 0 1\n")
  put("{pid}/task/{thread}/children", children)
}

fn add_descriptor(pid: Pid, thread: Pid, number: Int, flags: Str, inode: Inode) {
  put(
    "{pid}/task/{thread}/fdinfo/{number}",
    "pos:\t0\nflags:\t{flags}\nmnt_id:\t3\nino:\t{inode}\n",
  )
}

test "it finds every descendant, its parent, and what each has open for writing" {
  add_thread(5, 5, children: "10 ")
  add_thread(10, 10)
  add_thread(10, 11, children: "20 30 ")  // 30 has just vanished.
  add_thread(20, 20)
  add_thread(99, 99)
  add_descriptor(10, 10, 3, "0100001", 700)
  add_descriptor(10, 10, 4, "02100000", 701)
  add_descriptor(20, 20, 3, "0100002", 700)
  add_descriptor(99, 99, 3, "0100001", 702)
  expect survey_below(5) == Survey {
    running: [10, 20],
    parents: Map.of_pairs([(10, 5), (20, 10), (30, 10)]),
    writers: Map.of_pairs([(700, [10, 20])]),
  }

  expect parent_of(10) == 5 and parent_of(30) is none
}

test "a process is running until all of its threads have begun to exit" {
  add_thread(5, 5, children: "10 ")
  add_thread(10, 10, is_exiting: true)
  add_thread(10, 11)
  add_descriptor(10, 11, 3, "0100001", 700)
  expect survey_below(5).running == [10] and survey_below(5).writers.has(700)
  add_thread(10, 11, is_exiting: true)
  expect survey_below(5) == Survey { parents: Map.of_pairs([(10, 5)]) }
}

// A way for a process to have a file.
table Grip      | can_write: Bool | flags: Str | access: Str {
  reading       | false           | "0100000"  | ""
  writing       | true            | "0100001"  | ""
  updating      | true            | "0100002"  | ""
  viewing       | false           | ""         | "r--s"
  running       | false           | ""         | "r-xp"
  private_copy  | false           | ""         | "rw-p"
  drawing       | true            | ""         | "rw-s"
  drawing_blind | true            | ""         | "-w-s"
}

type Few = Int where 1 <= it <= 3
data Use { pid: Few, inode: Few, grip: Grip, is_oddly_named: Bool }

test "a file's writers are just the processes that can change it, however they have it" (
  file_uses: List<Use>,
) {
  add_thread(5, 5, children: "1 2 3 ")
  for pid in 1..=3 {
    add_thread(pid, pid)
    var maps = "1000-2000 rw-p 00000000 00:00 0 \n"
    for number, use in file_uses.filter(use => use.pid == pid) {
      if use.grip.access.is_empty() {
        add_descriptor(pid, pid, number, use.grip.flags, use.inode)
      } else {
        name = if use.is_oddly_named { "/a rw-s 0 0 2 (deleted)" } else { "/work/a.jpg" }
        maps.add("7f00-7f10 {use.grip.access} 00001000 fe:00 {use.inode}      {name}\n")
      }
    }

    put("{pid}/task/{pid}/maps", maps)
  }

  writers = survey_below(5).writers
  for inode in 1..=3 {
    expect (writers.get(inode) else []).sorted() == [1, 2, 3].filter(pid => {
      file_uses.any(use => use.pid == pid and use.inode == inode and use.grip.can_write)
    })
  }
}

test "no text from /proc causes a panic" (text: List<u8>) {
  _ = parse_status(text)
  _ = parse_written_inode(text)
  _ = parse_mapped_inode(text)
}
