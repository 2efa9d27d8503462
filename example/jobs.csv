name,nodes,limit,save_size,priority,command
mesh,2,5s,,,sh example/count.sh 20
solve,4,5s,,,sh example/count.sh 15
fold-a,2,1h,50M,,sh example/count.sh 90
fold-b,1,1h,50M,3,sh example/count.sh 90
plot-1,1,3s,,,sh example/count.sh 10
plot-2,1,3s,,,sh example/count.sh 10
