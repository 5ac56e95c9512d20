package main

import (
	"errors"
	"fmt"
	"maps"

	"placement"
)

// A replica is one partition's data on one disk.
type replica map[string]string

// A controller does the copying and keeps the saved state. Its disks are only maps in memory.
type controller struct {
	layout *placement.Map
	disks  map[string]map[int]replica
	// saved stands for durable storage, and is all that's left of the layout after a crash.
	saved []byte
}

func newController(partitions, copies int, disks []placement.Disk) (*controller, error) {
	layout, err := placement.New(partitions, copies, disks)
	if err != nil {
		return nil, err
	}
	c := &controller{layout: layout, disks: map[string]map[int]replica{}}
	for _, disk := range disks {
		c.disks[disk.Name] = map[int]replica{}
	}
	return c, c.save()
}

func (c *controller) save() error {
	saved, err := c.layout.Save()
	if err == nil {
		c.saved = saved
	}
	return err
}

func (c *controller) restart() error {
	layout, err := placement.Load(c.saved)
	if err == nil {
		c.layout.Close()
		c.layout = layout
	}
	return err
}

func (c *controller) route(key string) (int, placement.Route, error) {
	partition, err := c.layout.PartitionOf([]byte(key))
	if err != nil {
		return 0, placement.Route{}, err
	}
	route, err := c.layout.Lookup(partition)
	return partition, route, err
}

func (c *controller) replica(disk string, partition int) replica {
	if c.disks[disk][partition] == nil {
		c.disks[disk][partition] = replica{}
	}
	return c.disks[disk][partition]
}

func (c *controller) put(key, value string) error {
	partition, route, err := c.route(key)
	for _, disk := range route.Writes {
		c.replica(disk, partition)[key] = value
	}
	return err
}

// verify reads a key from every disk that a client might read it from.
func (c *controller) verify(key, want string) error {
	partition, route, err := c.route(key)
	for _, disk := range route.Reads {
		if got := c.disks[disk][partition][key]; got != want {
			return fmt.Errorf("%s has %q for %s, and not %q", disk, got, key, want)
		}
	}
	return err
}

// startBatch starts the next moves. They're saved before any data is copied for them.
func (c *controller) startBatch(limits placement.Limits) ([]placement.Proposal, error) {
	batch, err := c.layout.Plan(limits)
	if err != nil {
		return nil, err
	}
	for _, proposal := range batch {
		if _, err := c.layout.Start(proposal); err != nil {
			return nil, err
		}
	}
	return batch, c.save()
}

// isDone reports whether startBatch has left nothing to do. An empty batch doesn't show that, since
// a plan leaves out the work from before a crash, and may be waiting for it.
func (c *controller) isDone() (bool, error) {
	moves, err := c.layout.Moves()
	if err != nil {
		return false, err
	}
	releases, err := c.layout.Releases()
	return len(moves) == 0 && len(releases) == 0, err
}

// copyData does the copying for the moves that are underway, and returns those that are complete.
func (c *controller) copyData() ([]placement.Move, error) {
	moves, err := c.layout.Moves()
	var complete []placement.Move
	for _, move := range moves {
		if len(move.Sources) == 0 {
			err = errors.Join(err, c.layout.Cancel(move))
			continue
		}
		maps.Copy(c.replica(move.To, move.Partition), c.disks[move.Sources[0]][move.Partition])
		complete = append(complete, move)
	}
	return complete, err
}

// finish confirms moves, and deletes what's released. It saves in between, since a crash must not
// bring back a map that reads from a deleted copy.
func (c *controller) finish(complete []placement.Move) error {
	for _, move := range complete {
		if err := c.layout.Confirm(move); err != nil {
			return err
		}
	}
	if err := c.save(); err != nil {
		return err
	}

	releases, err := c.layout.Releases()
	if err != nil {
		return err
	}
	for _, release := range releases {
		delete(c.disks[release.Disk], release.Partition)
		if err := c.layout.Deleted(release); err != nil {
			return err
		}
	}
	return c.save()
}

func (c *controller) addDisk(disk placement.Disk) error {
	if err := c.layout.AddDisk(disk); err != nil {
		return err
	}
	c.disks[disk.Name] = map[int]replica{}
	return c.save()
}

func (c *controller) drainDisk(name string) error {
	if _, err := c.layout.DrainDisk(name); err != nil {
		return err
	}
	return c.save()
}

func (c *controller) loseDisk(name string) error {
	if _, err := c.layout.LoseDisk(name); err != nil {
		return err
	}
	delete(c.disks, name)
	return c.save()
}
