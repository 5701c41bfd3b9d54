# Notes

## Open questions
- **What about a file with one hard link inside the folder and another outside?** SPEC.md says that
  files that shared contents still share them, but two volumes can't share. So such a move is
  refused, unless the caller asks to split the file in two.
- **How small is "one small batch"?** It's 128 sectors, or 64 KiB, unless the caller says otherwise.
- **When should recovery retreat?** SPEC.md asks for resuming too, so a move finishes if it can. It
  retreats only if it was canceled, or the target can no longer take the folder.

## Rules that must always hold
1. Unplugging either volume, at any moment, never loses a file.
2. After recovery, my folder is complete and visible on exactly one volume. Before that, I never see
   half of it, and never see it on both.
3. A volume that's mounted alone never discards data whose fate depends on the other.
4. Files that shared contents through hard links still share them after the move, and symbolic links
   within the folder still lead to the same files.
5. Resuming a move copies at most one small batch again.
6. Once a move has finished or retreated, it takes up no space but the folder's own.
