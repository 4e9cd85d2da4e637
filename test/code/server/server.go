package server

import (
	"log"

	store "example.com/kv"
)

type Server struct {
	dataPath string
	requests int
}

func (s *Server) Check() (err error) {
	s.requests++
	db, err := store.Open(s.dataPath, nil)
	if err != nil {
		log.Print("can't open the store: ", err)
		return
	}
	defer db.Close()
	return nil
}
