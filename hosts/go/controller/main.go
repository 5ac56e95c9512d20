// This small controller takes a pretend cluster through a day of changes. Clients write all the
// while, it crashes in the middle of every batch and reboot, and it checks that no read ever misses
// a write.
package main

import (
	"errors"
	"fmt"
	"log"
	"maps"
	"slices"

	"placement"
)

var limits = placement.Limits{Moves: 24, PerDisk: 8}

func main() {
	if err := run(); err != nil {
		log.Fatal(err)
	}
}

func disk(name string, capacity int64) placement.Disk {
	return placement.Disk{Name: name, Machine: name, Rack: name[:1], Capacity: capacity}
}

func run() error {
	c, err := newController(256, 3, []placement.Disk{
		disk("a1", 300), disk("a2", 300), disk("b1", 200), disk("b2", 400), disk("c1", 300), disk("c2", 300),
	})
	if err != nil {
		return err
	}
	defer func() { c.layout.Close() }()

	events := []struct {
		title  string
		happen func() error
	}{
		{"rack d is added", func() error { return errors.Join(c.addDisk(disk("d1", 300)), c.addDisk(disk("d2", 300))) }},
		{"a1 is drained", func() error { return c.drainDisk("a1") }},
		{"b2 fails", func() error { return c.loseDisk("b2") }},
		{"b1 grows", func() error { return c.setCapacity("b1", 300) }},
	}

	clients := newClients(c)
	if err := clients.work(2000); err != nil {
		return err
	}
	for _, event := range events {
		if err := event.happen(); err != nil {
			return err
		}
		fmt.Print(event.title, ": ")
		if err := rebalance(c, clients); err != nil {
			return err
		}
	}

	if err := rebootEveryMachine(c, clients); err != nil {
		return err
	}

	status, err := c.layout.Status()
	for _, disk := range status.Disks {
		fmt.Printf("%s holds %d, and its share is %d\n", disk.Name, len(c.disks[disk.Name]), disk.Share)
	}
	return err
}

func rebalance(c *controller, clients *clients) error {
	for batches, moves := 0, 0; ; batches++ {
		batch, err := c.startBatch(limits)
		if err != nil {
			return err
		}
		done, err := c.isDone()
		if err != nil {
			return err
		}
		if done {
			fmt.Printf("%d moves in %d batches\n", moves, batches)
			return nil
		}
		moves += len(batch)

		if err := c.restart(); err != nil {
			return err
		}
		complete, err := c.copyData()
		if err != nil {
			return err
		}
		// These writes come after the copying, so the new copies only get them from the lookups.
		if err := clients.work(300); err != nil {
			return err
		}
		if err := c.finish(complete); err != nil {
			return err
		}
		if err := clients.work(0); err != nil {
			return err
		}
	}
}

func rebootEveryMachine(c *controller, clients *clients) error {
	status, err := c.layout.Status()
	if err != nil {
		return err
	}
	machines := map[string][]string{}
	for _, disk := range status.Disks {
		machines[disk.Machine] = append(machines[disk.Machine], disk.Name)
	}
	for _, machine := range slices.Sorted(maps.Keys(machines)) {
		fmt.Print(machine, " reboots: ")
		if err := reboot(c, clients, machines[machine]); err != nil {
			return err
		}
	}
	return nil
}

// reboot returns once the disks have caught up, so that the next machine can be spared.
func reboot(c *controller, clients *clients, disks []string) error {
	if err := c.powerOff(disks, 2); err != nil {
		return err
	}
	// The disks miss these writes.
	if err := errors.Join(c.restart(), clients.work(300), c.powerOn(disks), clients.work(300)); err != nil {
		return err
	}
	complete, err := c.copyMissedWrites()
	if err != nil {
		return err
	}
	// These come after the copying, so the disks only get them from the lookups.
	if err := errors.Join(c.restart(), clients.work(300)); err != nil {
		return err
	}
	if err := c.reportCaughtUp(complete); err != nil {
		return err
	}
	fmt.Printf("%d copies caught up\n", len(complete))
	return clients.work(0)
}

type clients struct {
	cluster *controller
	written map[string]string
	writes  int
	// routes are by key. Each is used for as long as the disks take it.
	routes map[string]route
}

func newClients(c *controller) *clients {
	return &clients{cluster: c, written: map[string]string{}, routes: map[string]route{}}
}

// work makes some writes, and then reads back everything that has ever been written.
func (c *clients) work(writes int) error {
	for range writes {
		c.writes++
		key, value := fmt.Sprint("key", c.writes%2000), fmt.Sprint(c.writes)
		c.written[key] = value
		if err := c.send(key, value, c.cluster.put); err != nil {
			return err
		}
	}
	for key, value := range c.written {
		if err := c.send(key, value, c.cluster.verify); err != nil {
			return err
		}
	}
	return nil
}

func (c *clients) send(key, value string, request func(route, string, string) error) error {
	for {
		if kept, ok := c.routes[key]; ok {
			if err := request(kept, key, value); !errors.Is(err, errRetired) {
				return err
			}
		}
		fresh, err := c.cluster.route(key)
		if err != nil {
			return err
		}
		c.routes[key] = fresh
	}
}
