package kv

import "time"

type Options struct {
	Timeout  time.Duration
	ReadOnly bool
}
type DB struct{}
type Batch struct{}
type Iterator struct{}
type Set[T comparable] struct{}
type Getter interface {
	Get(key string) ([]byte, error)
}
type token struct{}

func Open(path string, options *Options) (*DB, error) { return nil, nil }
func Hash(key string) int                             { return 0 }
func Encode(value any) []byte                         { return nil }
func NewSet[T comparable](items ...T) *Set[T]         { return nil }
func NewToken(seed int) token                         { return token{} }
func Redeem(t token)                                  {}

func (*DB) Get(key string) ([]byte, error)     { return nil, nil }
func (*DB) Put(key string, value []byte) error { return nil }
func (*DB) Update(f func(*Batch) error) error  { return nil }
func (*DB) Scan(prefix string) *Iterator       { return nil }
func (*DB) Close() error                       { return nil }
func (*Batch) Delete(key string)               {}
func (*Batch) Commit() error                   { return nil }
func (*Iterator) Next() bool                   { return false }
func (*Iterator) Key() string                  { return "" }
func (*Set[T]) Has(item T) bool                { return false }
