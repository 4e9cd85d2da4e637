package template

type Page struct{}
