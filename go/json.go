package metrichistory

import (
	"encoding/json"
	"math"
	"math/big"
	"time"
)

// jsonRate has a Rate's fields, in their order. JSON has no NaN, so that's a nil PerSecond.
type jsonRate struct {
	Since, Until time.Time
	Increase     *big.Int
	Resets       int64
	PerSecond    *float64
	Exact        bool
}

func (r Rate) forJSON() jsonRate {
	converted := jsonRate{r.Since, r.Until, r.Increase, r.Resets, &r.PerSecond, r.Exact}
	if math.IsNaN(r.PerSecond) {
		converted.PerSecond = nil
	}
	return converted
}

// MarshalJSON writes the rate's fields, with null for a PerSecond that's NaN. A struct that embeds a
// Rate gets this method too, and so loses its other fields in JSON, unless the Rate is given a name.
func (r Rate) MarshalJSON() ([]byte, error) { return json.Marshal(r.forJSON()) }

// UnmarshalJSON reads the rate's fields, with NaN for a PerSecond that's null.
func (r *Rate) UnmarshalJSON(text []byte) error {
	read := r.forJSON() // A field that the text leaves out keeps its value.
	err := json.Unmarshal(text, &read)
	*r = Rate{read.Since, read.Until, read.Increase, read.Resets, math.NaN(), read.Exact}
	if read.PerSecond != nil {
		r.PerSecond = *read.PerSecond
	}
	return err
}
