# One step of a hypoelastic stress update, with the Jaumann rate. L is the velocity gradient.
input  lambda, mu, half, dt
input  L[3,3]
input  stress[3,3] symmetric
output updated[3,3] symmetric

D[i,j] = half * (L[i,j] + L[j,i])
W[i,j] = half * (L[i,j] - L[j,i])
rate[i,j] = lambda * D[k,k] * delta[i,j] + 2 * mu * D[i,j]
          + W[i,k] * stress[k,j] - stress[i,k] * W[k,j]
updated[i,j] = stress[i,j] + dt * rate[i,j]
