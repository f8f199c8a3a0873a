// The tests are outside the package, and call it as a daemon does. They reach just these two of its
// private parts.

package metrichistory

import (
	"sync"
	"testing"
)

// LockOf returns the lock that a history's calls take.
func LockOf(history *History) *sync.RWMutex { return &history.mutex }

// ForgetRefusals makes each of the library's refusals an unknown one, until the test ends.
func ForgetRefusals(t *testing.T) {
	known := refusals
	refusals = nil
	t.Cleanup(func() { refusals = known })
}
