package main

import (
	"errors"
	"fmt"
	"maps"
	"slices"
	"sync"

	"placement"
)

// A replica is one partition's data on one disk.
type replica map[string]string

// errRetired tells a client to look its route up again.
var errRetired = errors.New("the route has been retired")

// errAtRisk means that a reboot has to wait.
var errAtRisk = errors.New("too few copies would be left")

// A controller does the copying and keeps the saved state. Its disks are only maps in memory.
type controller struct {
	// lock is held through each step. So no lookup comes between a change and its save, and no change
	// comes between a question and what's done about its answer.
	lock   sync.Mutex
	layout *placement.Map
	disks  map[string]map[int]replica
	// off has the disks that can't be reached. It's a fact about the disks, so a crash keeps it.
	off map[string]bool
	// oldestRoute is the least epoch that the disks take a request by. A crash keeps that too.
	oldestRoute int64
	// saved stands for durable storage, and is all that's left of the layout after a crash.
	saved []byte
}

func newController(partitions, copies int, disks []placement.Disk) (*controller, error) {
	layout, err := placement.New(partitions, copies, disks)
	if err != nil {
		return nil, err
	}
	c := &controller{layout: layout, disks: map[string]map[int]replica{}, off: map[string]bool{}}
	for _, disk := range disks {
		c.disks[disk.Name] = map[int]replica{}
	}
	return c, c.save()
}

// save makes the changes durable, and only then has the disks go by them.
func (c *controller) save() error {
	saved, err := c.layout.Save()
	if err != nil {
		return err
	}
	c.saved = saved
	return c.retireOldRoutes()
}

// retireOldRoutes has to come before any newer route is given out, and before anything is deleted.
// An older route may read a copy that newer ones don't write to. Real disks would have to finish
// the requests that they had begun, and those that can't be reached would need a lease to run out.
func (c *controller) retireOldRoutes() error {
	status, err := c.layout.Status()
	if err == nil {
		c.oldestRoute = status.Epoch
	}
	return err
}

func (c *controller) restart() error {
	c.lock.Lock()
	defer c.lock.Unlock()
	layout, err := placement.Load(c.saved)
	if err != nil {
		return err
	}
	c.layout.Close()
	c.layout = layout
	// The crash may have come just after the save.
	return c.retireOldRoutes()
}

// A route is a partition's, as of some epoch.
type route struct {
	partition int
	placement.Route
}

func (c *controller) route(key string) (route, error) {
	c.lock.Lock()
	defer c.lock.Unlock()
	partition, err := c.layout.PartitionOf([]byte(key))
	if err != nil {
		return route{}, err
	}
	found, err := c.layout.Lookup(partition)
	return route{partition, found}, err
}

func (c *controller) replica(disk string, partition int) replica {
	if c.disks[disk][partition] == nil {
		c.disks[disk][partition] = replica{}
	}
	return c.disks[disk][partition]
}

func (c *controller) put(r route, key, value string) error {
	c.lock.Lock()
	defer c.lock.Unlock()
	if r.Epoch < c.oldestRoute {
		return errRetired
	}
	for _, disk := range r.Writes {
		if c.off[disk] {
			return fmt.Errorf("a write of %s went to %s, which is off", key, disk)
		}
		c.replica(disk, r.partition)[key] = value
	}
	return nil
}

// verify reads a key from every disk that a client might read it from.
func (c *controller) verify(r route, key, want string) error {
	c.lock.Lock()
	defer c.lock.Unlock()
	if r.Epoch < c.oldestRoute {
		return errRetired
	}
	for _, disk := range r.Reads {
		if got := c.disks[disk][r.partition][key]; got != want {
			return fmt.Errorf("%s has %q for %s, and not %q", disk, got, key, want)
		}
	}
	return nil
}

// startBatch starts the next moves. They're saved before any data is copied for them.
func (c *controller) startBatch(limits placement.Limits) ([]placement.Proposal, error) {
	c.lock.Lock()
	defer c.lock.Unlock()
	batch, err := c.layout.Plan(limits)
	if err != nil {
		return nil, err
	}
	for _, proposal := range batch {
		if _, err := c.layout.Start(proposal); err != nil {
			return nil, err
		}
	}
	return batch, c.save()
}

// isDone reports whether startBatch has left nothing to do. An empty batch doesn't show that, since
// a plan leaves out the work from before a crash, and may be waiting for it.
func (c *controller) isDone() (bool, error) {
	c.lock.Lock()
	defer c.lock.Unlock()
	moves, err := c.layout.Moves()
	if err != nil {
		return false, err
	}
	releases, err := c.layout.Releases()
	canDelete := slices.ContainsFunc(releases, func(r placement.Release) bool { return !c.off[r.Disk] })
	return len(moves) == 0 && !canDelete, err
}

// copyData does the copying for the moves that are underway, and returns those that are complete.
func (c *controller) copyData() ([]placement.Move, error) {
	c.lock.Lock()
	defer c.lock.Unlock()
	moves, err := c.layout.Moves()
	var complete []placement.Move
	for _, move := range moves {
		if len(move.Sources) == 0 {
			err = errors.Join(err, c.layout.Cancel(move))
			continue
		}
		maps.Copy(c.replica(move.To, move.Partition), c.disks[move.Sources[0]][move.Partition])
		complete = append(complete, move)
	}
	return complete, err
}

// finish confirms moves, and deletes what's released. It saves in between, since a crash must not
// bring back a map that reads from a deleted copy, and no client may still have a route that does.
func (c *controller) finish(complete []placement.Move) error {
	c.lock.Lock()
	defer c.lock.Unlock()
	for _, move := range complete {
		// A reboot may have canceled it since it was copied.
		if err := c.layout.Confirm(move); err != nil && !errors.Is(err, placement.ErrNotUnderway) {
			return err
		}
	}
	if err := c.save(); err != nil {
		return err
	}

	releases, err := c.layout.Releases()
	if err != nil {
		return err
	}
	for _, release := range releases {
		if c.off[release.Disk] {
			continue
		}
		delete(c.disks[release.Disk], release.Partition)
		if err := c.layout.Deleted(release); err != nil {
			return err
		}
	}
	return c.save()
}

func (c *controller) addDisk(disk placement.Disk) error {
	c.lock.Lock()
	defer c.lock.Unlock()
	if err := c.layout.AddDisk(disk); err != nil {
		return err
	}
	c.disks[disk.Name] = map[int]replica{}
	return c.save()
}

func (c *controller) setCapacity(name string, capacity int64) error {
	c.lock.Lock()
	defer c.lock.Unlock()
	if err := c.layout.SetCapacity(name, capacity); err != nil {
		return err
	}
	return c.save()
}

func (c *controller) drainDisk(name string) error {
	c.lock.Lock()
	defer c.lock.Unlock()
	if _, err := c.layout.DrainDisk(name); err != nil {
		return err
	}
	return c.save()
}

func (c *controller) loseDisk(name string) error {
	c.lock.Lock()
	defer c.lock.Unlock()
	if _, err := c.layout.LoseDisk(name); err != nil {
		return err
	}
	delete(c.disks, name)
	return c.save()
}

// powerOff takes disks down, unless that would leave a partition with fewer than least readable
// copies. Any other change could make that answer wrong, so the lock is held until they're marked.
// Routes have to stop naming them before they go off.
func (c *controller) powerOff(names []string, least int) error {
	c.lock.Lock()
	defer c.lock.Unlock()
	atRisk, err := c.layout.AtRisk(names, least)
	if err != nil {
		return err
	}
	if len(atRisk) > 0 {
		return fmt.Errorf("%w: %d partitions can't spare %v", errAtRisk, len(atRisk), names)
	}
	if _, err := c.layout.MarkDown(names); err != nil {
		return err
	}
	if err := c.save(); err != nil {
		return err
	}
	for _, name := range names {
		c.off[name] = true
	}
	return nil
}

func (c *controller) powerOn(names []string) error {
	c.lock.Lock()
	defer c.lock.Unlock()
	for _, name := range names {
		delete(c.off, name)
	}
	if err := c.layout.MarkUp(names); err != nil {
		return err
	}
	return c.save()
}

// copyMissedWrites does the copying for the catch-ups that have a source, and returns them.
func (c *controller) copyMissedWrites() ([]placement.CatchUp, error) {
	c.lock.Lock()
	defer c.lock.Unlock()
	catchUps, err := c.layout.CatchUps()
	catchUps = slices.DeleteFunc(catchUps, func(each placement.CatchUp) bool { return len(each.Sources) == 0 })
	for _, each := range catchUps {
		c.disks[each.Disk][each.Partition] = maps.Clone(c.replica(each.Sources[0], each.Partition))
	}
	return catchUps, err
}

func (c *controller) reportCaughtUp(complete []placement.CatchUp) error {
	c.lock.Lock()
	defer c.lock.Unlock()
	for _, each := range complete {
		// Its disk may have been down again since it was copied.
		if err := c.layout.CaughtUp(each); err != nil && !errors.Is(err, placement.ErrNotCatchingUp) {
			return err
		}
	}
	return c.save()
}
