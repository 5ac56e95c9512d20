# Reviews

## 2027-01-08, at edf4aa1

One bug was found. To settle is to plan, start, confirm and delete until the plan is empty, with limits of 500 and 4. Unless it says otherwise, each disk has its own machine, in the rack named by its letter, and its capacity follows its name.

### Bug: a copy stays missing, or a drain never ends, though room could be made without crowding anything

**A missing copy.** Make 2 partitions of 4 copies, on a1 1, a2 1, b1 2, b2 1, c1 2, c2 3 and d1 1. Partition 0 is on a1, b1, c1 and c2, and partition 1 is on a2, b2, c2 and d1. Lose a1.
- *Right:* partition 1 moves from b2 to b1, where it's still alone in its rack, and partition 0 is restored to b2. When I made the first move by hand, `Start` accepted it, the next plan had the restore, and `Short` went to 0.
- *Seen:* the plan is empty, as are `Moves` and `Releases`, and `Short` stays 1. It's the same at each of the next 50 epochs.

**A drain.** Make 300 partitions of 5 copies, on a1 300, a2 350, b1 150, b2 50, b3 50, b4 100, c1 150, c2 250, c3 200 and c4 100, in that order. a1 and a2 share a machine, as do b2, b3 and b4, and also c1, c2 and c4. Drain c4, and settle.
- *Right:* c4 is emptied. Copies can move from c1 to c2, on the same machine, which makes room on c1. After 24 such moves by hand, plans drained the rest, and `RemoveDisk` succeeded.
- *Seen:* rebalancing ends after 55 moves, with 24 copies still on c4, and `RemoveDisk` gives `ErrDiskInUse`.

**Why it's wrong.** NOTES.md says that a copy stays missing or on a draining disk "if room could only be made for it by crowding another partition", and these moves crowd nothing, by rack or by machine. Rule 9 puts such copies first. README.md warns loosely of clusters that are almost full, but the only chains that it says plans may miss are ones that part copies.

It's rare. Many minutes of generating small, nearly full clusters turned it up about 60 times, with 4 to 6 copies, and never with 2 or 3.

### For the owner to decide

These follow README.md or NOTES.md, but each could hurt.
1. **Recovering from old data can overwrite a fresher copy that no call lists.** Make 1 partition of 2 copies, on a1 9, b1 9 and c1 9. Move it from a1 to c1 and confirm, mark b1 down, and lose c1. `OldData` offers only a1, as complete, and `CatchUps` is empty. b1 has later writes than a1, and the only sign is its `Behind` of 1. Recover to a1 and mark b1 up, and the controller is told to make b1 match a1. Should `Status` say where a lost partition's copies that are behind are? Such a copy also blocks `RemoveDisk`, and `Deleted` can't give it up.
2. **An unavailable partition's old copy is released for deletion.** Make 1 partition of 1 copy, on a1 9 and b1 9. Move it to b1 and confirm, and mark b1 down. `Releases` lists a1, the only data that can be reached. Delete it and lose b1, and there's nothing to recover from.
3. **One free place on a down disk holds back any number of restores.** Make 1,000 partitions of 2 copies, on a1 1000 and b1 1000. Add a2 1000 and b2 1, mark b2 down, and lose b1. The plan is empty, and all 1,000 have one copy for as long as b2 is down, though at least 999 can only go to a2.
4. **A drain can take the last room from an unavailable partition.** Make 2 partitions of 2 copies, on a1, b1, c1 and d1, each of 1. Lose c1, add e1 1, mark a1 down, drain b1 and settle. Mark a1 up. Partition 0 stays at one copy until room is added or b1 is resumed. The last ticket accepted this.
5. **A capacity below a disk's use is refused,** which is the open question in NOTES.md. Making a disk a quarter of its size by README.md's steps took 4 rounds in a cluster that was 68% full, and 27 in one that was 95% full. A down disk can't be shrunk that way or by draining, since its released copies count until it's back and they're deleted.

### What else was tried

All of it was from Go, and showed nothing wrong.
- Hundreds of thousands of generated histories, with 1 to 9 copies, uneven racks and machines, and changes of capacity, outages, losses, drains and recoveries. In about a quarter of them, work was left half done, the map was saved and loaded, and each write was followed along its route. No read was stale, every plan could be started, and rebalancing ended. No direct restore, drain or spread was left undone, and an outage alone moved nothing.
- A search of up to 3,000 layouts for chains that plans miss. It found the bug above, and no missed chain that parts copies, so I never saw README.md's gap for five copies or more.
- Growing, shrinking, draining and losing disks, machines and racks, with 16,384 partitions. Moves were at most 40% over the number that the shares called for. With a million partitions and 10,000 disks, no plan took over 1.2 s.
- Odd names, capacities and limits at their edges, 255 copies, and a save that's cut or changed at each byte. Memory stayed level over 600,000 moves.

## 2027-01-08, at 1a297a7

A second review of the same code, which looked where the first didn't. One more bug was found. Settling is as above. Here a disk such as a1x is on machine a1 in rack a, and its capacity follows its name.

### Bug: a small disk is filled to the brim while the others are nearly empty, and no copy is further apart for it

Make 1,000 partitions of 3 copies, on a1x 5000, a1y 5000, b1x 5000 and b2x 5000. Add a2x 500, and settle.
- *Right:* a2x gets about 95 copies. Machine a1 can only take one copy of each partition, and by capacity the other 2,000 divide into 95, 952 and 953. When I moved 400 copies from a2x to rack b by hand, `Start` accepted them all, and every partition was still in two racks and on three machines, as it was before.
- *Seen:* a2x's share is 500, and it's filled to 100%, while rack a's other disks are 10% full and rack b's are 15% full. It has 2% of the capacity, and as many copies as a1x, which is ten times its size. Plans undo the 400 moves that I made. `New` on the five disks gives the same shares.

**Why it's wrong.** README.md says that "shares follow capacity, as far as keeping copies apart allows", and that its tests look for a copy that would be more fairly placed on another disk. Rack a's total does follow its capacity, but keeping copies apart needs nothing on a2x. It also defeats the ticket's wish to "bring a new disk in at a low weight and raise it": at 50, 100, 250 and 500, a2x is filled completely each time, and then `SetCapacity` refuses even 499.

I saw it where there are more copies than racks, and one machine has most of its rack's capacity. It also happens with 4 copies on 3 racks, and with 16,384 partitions on machines of 12 disks. If a1y has a machine of its own, a2x gets a fair 73.

### For the owner to decide

1. **Copies can stay missing in a cluster that's a third full.** Make 1,000 partitions of 3 copies, on a1x 600, a2x 600, a3x 600, b1x 4000 and b1y 4000. Lose a1x, and settle. 78 partitions stay short, with 2,922 of 9,200 places used, though the shares in `Status` add up to all 3,000 copies. That follows rule 8, since making room would put two copies of other partitions on machine b1. But 722 partitions are already like that, and after 78 such moves by hand, plans restored the rest. README.md warns only of a cluster that's "almost full".
2. **`AtRisk`'s answer can be out of date by the time of `MarkDown`, which doesn't check again.** Make 1 partition of 1 copy, on a1x 9 and b1x 9, and start moving it to b1x. `AtRisk` of b1x, with a least of 1, lists nothing. Confirm the move and mark b1x down, and the partition is unavailable. Two reboots that ask at the same time both pass, too. Any number of goroutines may use a map, and README.md doesn't say to hold other changes back between the two calls.
3. **The controller's duties don't mention reads by an old route.** In that same map, a route from during the move reads a1x. Right after `Confirm`, new routes don't write to a1x, and `Releases` lists it. A controller that keeps all three duties can so let a client read stale or deleted data, unless it also retires older routes. The second map that README.md suggests for lookups gives out such routes until it's replaced.
4. **A plan with generous limits can stop every lookup for half a minute.** Make 1,048,576 partitions of 3 copies, on 2 racks of 250 machines with 20 disks of 450 each, and add a rack of 1,000 such disks. With limits of 1,000,000 and 1,000, the plan has 450,000 moves and takes 37 s. Once a change was waiting for it, a lookup took 37 s too. With a limit of 10,000 moves, it's 0.9 s. README.md says who waits for whom, but gives times only up to that limit.

### What else was tried

All of it was from Go, and showed nothing wrong. The saves between versions used `stet build`, and the rest used `stet release`.
- About 89,000 generated clusters with 1 to 6 copies, each settled five ways: with the usual limits, limits of 1, huge limits, plans made while work was outstanding, and a controller that skips proposals and cancels moves. Rebalancing always ended, and every disk reached its share if none was full, no drain was stuck and no partition was lost. In a few clusters that had run short of room, how many partitions stayed short depended on the limits.
- About 540,000 small, lopsided clusters with 2 or 3 copies, after losses and drains. In the 3,214 where a copy stayed missing or undrained though the shares fit, a search for room that crowds nothing found none. So the first review's bug still wasn't seen below 4 copies.
- 2,000 saves with work half done from each of four versions, loaded by each of the four. A newer library always gave the same routes, moves, releases and shares. An older one gave the same or refused.
- The Go package's plumbing: 16 goroutines making changes and lookups under constant garbage collection, 30,000 loads and closes, 15 million refused calls, 20,000 maps open at once, and 30,000 short-lived threads. Nothing crashed or leaked.
- A million partitions on 1, 2, 3, 10 and 10,000 racks, about 70% and 99% full. Restoring or draining 20 disks took at most 0.7 s a plan. With 262,144 partitions of 14 copies, it took up to 8 s.
