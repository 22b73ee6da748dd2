// The claims about the whole program, which say what code may do what.
part of main

import ./priority/ranking
import ./priority/turns

// ## Routes

// Audio reaches playout by one route, whose functions have the claims about it.
claim never uses io.Folder.rename_new except [spool.Spool.hand_over]
claim never uses spool.Spool.hand_over except [Worker.decide]

// It leaves by two, whose claims say which folders may go.
claim never uses spool.Spool.clear except [clearing.clear_once, clearing.keep_clearing]
claim never uses clearing.clear_once except [run]
claim never uses clearing.keep_clearing except [watch.follow]

// The queues change by two routes, which wake the slots that are affected.
claim never uses ranking.Ranking.set_demand except [turns.set_demand]
claim never uses ranking.Ranking.reorder except [turns.reorder]

// ## Who may change files
//
// This list names functions of ours. Only the spool changes a file by name.
claim never uses files except [
  files.read,

  // Other code just writes to drafts that the spool has opened.
  io.File.add,
  io.File.write_at,
  io.File.resize,
  io.File.close,

  // The spool itself
  spool.open,
  spool.Spool.mend,

  // Decisions
  spool.Spool.decision,
  spool.Spool.hand_over,

  // Clearing
  spool.Spool.clear,
  spool.Ready.sync,

  // Drafts
  spool.Draft.open,
  spool.Draft.create,
  spool.Draft.discard,
  spool.Draft.verify,
  spool.Spool.discard_drafts,
  spool.Spool.discard_all_drafts,
]

// ## How they may be changed
//
// This list names the library's calls. Once the spool is open, every change is made through an open
// file or folder, since a path could have come to name another worker's spool.
claim never uses files except [
  files.read,

  // By path, to open the spool and ready/, or only to sync
  spool.open,
  spool.Spool.open_ready,
  io.sync,

  // Through an open file
  io.File.add,
  io.File.write_at,
  io.File.resize,
  io.File.close,
  Disk.reserve,

  // Through an open folder
  io.Folder.make_folders,
  io.Folder.open_to_write,
  io.Folder.save,
  io.Folder.sync,
  io.Folder.rename_new,
  io.Folder.remove_tree,
]
