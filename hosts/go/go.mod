module turnorder

go 1.24
