package secret

type Key struct{}

// The library has no alias for Seal.
type Seal struct{}

type (
	Vault          struct{ door }
	door           struct{}
	Pair[A, B any] struct{}
	Option         = func(*Vault)
)

func Make() (*Vault, Pair[Key, int], Option) { return nil, Pair[Key, int]{}, nil }

func (*Vault) Lock(...any)     {}
func (door) Knock(...any)      {}
func (Pair[A, B]) Swap(...any) {}

func own(v *Vault) { v.Lock() }
