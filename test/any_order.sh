../full_size/run.sh