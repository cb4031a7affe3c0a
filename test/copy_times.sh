../checks/run.sh